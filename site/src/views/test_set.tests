// The rows of the test set, and the truth table. The tests of a finished set are in trimming/.
import test_tabs { css, open_tab }
import ../page_helpers { erase_progress, finish_round, open_on, rows_of, rule_on, run_pair }

with test_tabs

test "the set gathers the pairs that count, and lists a shared case once" {
  tab = open_on("A and not B")
  run_pair(tab, "FT", "TT")
  expect rows_of(tab, ".test-set").is_empty()
  run_pair(tab, "FF", "TF")
  expect rows_of(tab, ".test-set") == ["1FFFA", "2TFTA"]
  expect not tab.is_visible("See every valid pair")
  run_pair(tab, "TF", "TT")
  expect rows_of(tab, ".test-set") == ["1FFFA", "2TFTAB", "3TTFB"]
  expect tab.is_visible("The set is complete, with 3 cases. That's the fewest possible.")

  tab.click("See every valid pair")
  expect rows_of(tab, "dialog") == ["1FFFA", "2TFTAB", "3FTF", "4TTFB"]
}

test "the truth table doesn't open by itself after she has started over in another tab" {
  tab = open_on("A and not B")
  finish_round(tab)
  tab.click("See every valid pair")
  another = open_tab("/")
  erase_progress(another)
  finish_round(tab)
  expect tab.is_visible("C matters by itself") and not tab.is_visible(css("dialog"))
  tab.click("See every valid pair")
  expect tab.texts(css("dialog h2")) == [rule_on(tab).notation()]
}

test "a later answer's rows are marked with a condition that she showed earlier" {
  tab = open_on("(A or B) and (C or D)")
  run_pair(tab, "FFTF", "TFTF")
  run_pair(tab, "FFFT", "FTFT")
  run_pair(tab, "TFFF", "TFFT")
  expect rows_of(tab, ".test-set")
    == ["1FFTFFA", "2TFTFTA", "3FFFTFAB", "4FTFTTB", "5TFFFFD", "6TFFTTAD"]
}

test "new rows go at the end, case 1 first, whichever condition she answers first" {
  tab = open_on("A and (B or C)")
  run_pair(tab, "TFT", "TFF")
  run_pair(tab, "TTT", "FTT")
  tab.reload()
  expect rows_of(tab, ".test-set") == ["1TFTTC", "2TFFFC", "3TTTTA", "4FTTFA"]
}
