import test_tabs { css }
import ../page_helpers { open_on, open_saved, rows_of, run_pair }

with test_tabs

test "the set gathers the pairs that count, and lists a shared case once" {
  tab = open_on("A and not B")
  run_pair(tab, "FT", "TT")
  expect rows_of(tab, ".test-set").is_empty()
  run_pair(tab, "FF", "TF")
  expect rows_of(tab, ".test-set") == ["1FFFA", "2TFTA"]
  expect not tab.is_visible("See every valid pair")
  run_pair(tab, "TF", "TT")
  expect rows_of(tab, ".test-set") == ["1FFFA", "2TFTAB", "3TTFB"]
  expect tab.is_visible("The set is complete, with 3 cases. That's the fewest possible.")

  tab.click("See every valid pair")
  expect rows_of(tab, "dialog") == ["1FFFA", "2TFTAB", "3FTF", "4TTFB"]
}

test "a later answer's rows are marked with a condition that she showed earlier" {
  tab = open_on("(A or B) and (C or D)")
  run_pair(tab, "FFTF", "TFTF")
  run_pair(tab, "FFFT", "FTFT")
  run_pair(tab, "TFFF", "TFFT")
  expect rows_of(tab, ".test-set")
    == ["1FFTFFA", "2TFTFTA", "3FFFTFAB", "4FTFTTB", "5TFFFFD", "6TFFTTAD"]
}

test "new rows go at the end, case 1 first, whichever condition she answers first" {
  tab = open_on("A and (B or C)")
  run_pair(tab, "TFT", "TFF")
  run_pair(tab, "TTT", "FTT")
  tab.reload()
  expect rows_of(tab, ".test-set") == ["1TFTTC", "2TFFFC", "3TTTTA", "4FTTFA"]
}

// The page wrote this before rows kept their numbers. She ran TFF with TFT, and then TFF with TTF.
const old_save = `{"seed":7,"exercise":{"system":"ignition","round":{"rule":"A and (B or C)",`
  + `"count":3,"inherited":[],"answers":[{"first":{"switches":1},"second":{"switches":3}},`
  + `{"first":{"switches":1},"second":{"switches":5}}]},"phase":"testing","suspects":[],"focus":1,`
  + `"bench":{"first":{"switches":1},"second":{"switches":3}},`
  + `"last_run":{"pair":{"first":{"switches":1},"second":{"switches":3}},"verdict":{"counts":1},`
  + `"was_open":true},"stumbled":[],"hinted":[]},"stage":"idle","round_number":1,"finished":[],`
  + `"watch_list":{"traps":[]},"points":2,"first_tries":2}`

test "an older save keeps its progress, and its rows with their numbers" {
  tab = open_saved(old_save)
  expect tab.is_visible("2 points")
  expect rows_of(tab, ".test-set") == ["1TFFFBC", "2TTFTB", "3TFTTC"]
  run_pair(tab, "FFT", "TFT")
  expect rows_of(tab, ".test-set") == ["1TFFFBC", "2TTFTB", "3TFTTAC", "4FFTFA"]
  expect tab.is_visible("3 points")
}

test "the fewest cases are named once the rule is finished, and also by the way on" {
  tab = open_on("A and (B or C)")
  run_pair(tab, "FTT", "TTT")
  run_pair(tab, "TFF", "TTF")
  expect tab.count(css(".success, .could-trim")) == 0
  run_pair(tab, "TFF", "TFT")
  expect tab.is_visible("The set is complete, with 5 cases. It can be done in 4.")
  expect tab.texts(css(".onward > *")) == ["Your 5 cases could be trimmed to 4.", "Next rule"]
  expect tab.is_focused("Next rule")
}
