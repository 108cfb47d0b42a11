// Saves that earlier builds of the page wrote.
import test_tabs
import ./page_helpers { edit_save, open_saved, rows_of, run_pair }
import ./views/trimming/trimming_helpers { drop_messages, row_numbers, six_rows, use_only_for_a }

with test_tabs

// The page wrote this before rows kept their numbers. She ran TFF with TFT, and then TFF with TTF.
const old_save = `{"seed":7,"exercise":{"system":"ignition","round":{"rule":"A and (B or C)",`
  + `"count":3,"inherited":[],"answers":[{"first":{"switches":1},"second":{"switches":3}},`
  + `{"first":{"switches":1},"second":{"switches":5}}]},"phase":"testing","suspects":[],"focus":1,`
  + `"bench":{"first":{"switches":1},"second":{"switches":3}},`
  + `"last_run":{"pair":{"first":{"switches":1},"second":{"switches":3}},"verdict":{"counts":1},`
  + `"was_open":true},"stumbled":[],"hinted":[]},"stage":"idle","round_number":1,"finished":[],`
  + `"watch_list":{"traps":[]},"points":2,"first_tries":2}`

test "an older save keeps its progress, and its rows with their numbers" {
  tab = open_saved(old_save)
  expect tab.is_visible("2 points") and tab.is_visible("0 lean sets")
  expect rows_of(tab, ".test-set") == ["1TFFFBC", "2TTFTB", "3TFTTC"]
  run_pair(tab, "FFT", "TFT")
  expect rows_of(tab, ".test-set") == ["1TFFFBC", "2TTFTB", "3TFTTAC", "4FFTFA"]
  expect tab.is_visible("3 points") and tab.is_visible("1 lean set")
}

test "an older save's finished rule counts at once if it's lean, and its earlier ones don't" {
  (answer, expected) = each(
    (`{"first":{"switches":4},"second":{"switches":5}},`, "1 lean set"),
    (`{"first":{"switches":6},"second":{"switches":7}},`, "0 lean sets"),
  )

  tab = open_saved(
    old_save
      .replace(`"answers":[`, `"answers":[` + answer)
      .replace(`"round_number":1,"finished":[]`, `"round_number":2,"finished":[["idle",2]]`)
  )

  expect tab.is_visible(expected)
  tab.click("Next rule")
  tab.reload()
  expect tab.is_visible(expected)
}

test "an older save whose last swap dropped nothing still loads, and names no rows" {
  tab = six_rows()
  tab.click(use_only_for_a)
  edit_save(tab, `"swapped_out":[1,2]`, `"swapped_out":[]`)
  expect row_numbers(tab) == "3 4 5 6" and drop_messages(tab).is_empty()
}
