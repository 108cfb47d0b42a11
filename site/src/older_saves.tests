// Saves that earlier builds of the page wrote.
import test_tabs { css }
import ./page_helpers { edit_save, open_saved, rows_of, run_pair, save_in }
import ./views/trimming/trimming_helpers { drop_messages, row_numbers, six_rows, use_only_for_a }

with test_tabs

// The page wrote this before rows kept their numbers. She ran TFF with TFT, and then TFF with TTF.
const old_save = `{"seed":7,"exercise":{"system":"ignition","round":{"rule":"A and (B or C)",`
  + `"count":3,"inherited":[],"answers":[{"first":{"switches":1},"second":{"switches":3}},`
  + `{"first":{"switches":1},"second":{"switches":5}}]},"phase":"testing","suspects":[],"focus":1,`
  + `"bench":{"first":{"switches":1},"second":{"switches":3}},`
  + `"last_run":{"pair":{"first":{"switches":1},"second":{"switches":3}},"verdict":{"counts":1},`
  + `"was_open":true},"stumbled":[],"hinted":[]},"stage":"idle","round_number":1,"finished":[],`
  + `"watch_list":{"traps":[]},"points":2,"first_tries":2}`

test "an older save keeps its progress, and its rows with their numbers" {
  tab = open_saved(old_save)
  expect tab.is_visible("2 points") and tab.is_visible("0 lean sets")
  expect rows_of(tab, ".test-set") == ["1TFFFBC", "2TTFTB", "3TFTTC"]
  run_pair(tab, "FFT", "TFT")
  expect rows_of(tab, ".test-set") == ["1TFFFBC", "2TTFTB", "3TFTTAC", "4FFTFA"]
  expect tab.is_visible("3 points") and tab.is_visible("1 lean set")
}

test "an older save's finished rule counts at once if it's lean, and its earlier ones don't" {
  (answer, expected) = each(
    (`{"first":{"switches":4},"second":{"switches":5}},`, "1 lean set"),
    (`{"first":{"switches":6},"second":{"switches":7}},`, "0 lean sets"),
  )

  tab = open_saved(
    old_save
      .replace(`"answers":[`, `"answers":[` + answer)
      .replace(`"round_number":1,"finished":[]`, `"round_number":2,"finished":[["idle",2]]`)
  )

  expect tab.is_visible(expected)
  tab.click("Next rule")
  tab.reload()
  expect tab.is_visible(expected)
}

// The page wrote this after "Drop row 3" in the set of `six_rows`.
const after_refusal = `{"seed":7,"exercise":{"system":"ignition","round":{"rule":"A and (B or C)",`
  + `"count":3,"inherited":[],"answers":[{"first":{"switches":6},"second":{"switches":7}},`
  + `{"first":{"switches":1},"second":{"switches":3}},`
  + `{"first":{"switches":1},"second":{"switches":5}}],`
  + `"rows":{"numbers":[[{"switches":6},1],[{"switches":7},2],[{"switches":1},3],`
  + `[{"switches":3},4],[{"switches":5},5],[{"switches":2},6]],"last_number":6},`
  + `"counts_as_lean":false,"advice":"unasked"},"phase":"testing","suspects":[],"focus":2,`
  + `"bench":{"first":{"switches":2},"second":{"switches":3}},`
  + `"last_run":{"pair":{"first":{"switches":2},"second":{"switches":3}},"verdict":{"counts":0},`
  + `"was_open":false},"stumbled":[],"hinted":[],"last_drop":3},"stage":"idle","round_number":1,`
  + `"finished":[["idle",1]],"watch_list":{"traps":[]},"points":3,"first_tries":3,`
  + `"earlier_lean_sets":0}`

// It wrote this next, after "Use only this pair for A".
const after_swap = `{"seed":7,"exercise":{"system":"ignition","round":{"rule":"A and (B or C)",`
  + `"count":3,"inherited":[],"answers":[{"first":{"switches":6},"second":{"switches":7}},`
  + `{"first":{"switches":1},"second":{"switches":3}},`
  + `{"first":{"switches":1},"second":{"switches":5}}],`
  + `"rows":{"numbers":[[{"switches":1},3],[{"switches":3},4],[{"switches":5},5],`
  + `[{"switches":2},6]],"last_number":6},`
  + `"counts_as_lean":true,"advice":"unasked"},"phase":"testing","suspects":[],"focus":2,`
  + `"bench":{"first":{"switches":2},"second":{"switches":3}},`
  + `"last_run":{"pair":{"first":{"switches":2},"second":{"switches":3}},"verdict":{"counts":0},`
  + `"was_open":false},"stumbled":[],"hinted":[],"swapped_out":[1,2]},"stage":"idle",`
  + `"round_number":1,"finished":[["idle",1]],"watch_list":{"traps":[]},"points":3,`
  + `"first_tries":3,"earlier_lean_sets":0}`

test "a save from after a refused drop opens with the refusal, and still offers the swap" {
  tab = open_saved(after_refusal)
  expect drop_messages(tab) == ["Row 3 is needed for B and C."] and tab.is_visible(use_only_for_a)
}

test "a save from after a swap opens with the rows that went, and no refusal" {
  tab = open_saved(after_swap)
  expect drop_messages(tab) == ["Dropped rows 1 and 2."] and tab.count(css(".refusal")) == 0
  expect row_numbers(tab) == "3 4 5 6" and tab.is_visible("1 lean set")
}

// So the build that wrote them can still read today's, after a rollback.
test "the page still writes those two saves, letter for letter" {
  tab = six_rows()
  tab.click("Drop row 3")
  expect save_in(tab) == after_refusal
  tab.click(use_only_for_a)
  expect save_in(tab) == after_swap
}

test "an older save whose last swap dropped nothing still loads, and names no rows" {
  tab = six_rows()
  tab.click(use_only_for_a)
  edit_save(tab, `"swapped_out":[1,2]`, `"swapped_out":[]`)
  expect row_numbers(tab) == "3 4 5 6" and drop_messages(tab).is_empty()
}
