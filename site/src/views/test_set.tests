import test_tabs
import ../page_helpers { open_on, rows_of, run_pair }

with test_tabs

test "the set gathers the pairs that count, and lists a shared case once" {
  tab = open_on("A and not B")
  run_pair(tab, "FT", "TT")
  expect rows_of(tab, ".test-set").is_empty()
  run_pair(tab, "FF", "TF")
  expect rows_of(tab, ".test-set") == ["1FFFA", "2TFTA"]
  expect not tab.is_visible("See every valid pair")
  run_pair(tab, "TF", "TT")
  expect rows_of(tab, ".test-set") == ["1FFFA", "2TFTAB", "3TTFB"]
  expect tab.is_visible("The set is complete, with 3 cases.")

  tab.click("See every valid pair")
  expect rows_of(tab, "dialog") == ["1FFFA", "2TFTAB", "3FTF", "4TTFB"]
}

test "a later answer's rows are marked with a condition that she showed earlier" {
  tab = open_on("(A or B) and (C or D)")
  run_pair(tab, "FFTF", "TFTF")
  run_pair(tab, "FFFT", "FTFT")
  run_pair(tab, "TFFF", "TFFT")
  expect rows_of(tab, ".test-set")
    == ["1FFTFFA", "2TFTFTA", "3FFFTFAB", "4FTFTTB", "5TFFFFD", "6TFFTTAD"]
}
