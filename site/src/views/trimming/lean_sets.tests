// The count of lean sets, and the advice that costs one.
import test_tabs { css, open_tab }
import ../../page_helpers {
  erase_progress, finish_round, open_on, rows_of, rule_on, run_pair, run_pairs,
}
import ./trimming_helpers { drop_rows, lean_at_once, twelve_rows }

with test_tabs

test "a set that's lean at once counts, and stays counted once whatever she adds or drops" {
  tab = lean_at_once()
  expect rows_of(tab, ".test-set") == ["1TFTTAC", "2TFFFBC", "3TTFTB", "4FFTFA"]
  expect tab.is_visible("1 lean set")
  run_pair(tab, "FTT", "TTT")
  tab.reload()
  expect rows_of(tab, ".test-set")[4..] == ["5FTTFA", "6TTTTA"]
  expect tab.is_visible("The set is complete, with 6 cases. It can be done in 4.")
  for number in [5, 6] {
    expect tab.is_visible("1 lean set")
    tab.click("Drop row {number}")
  }

  expect tab.is_visible("1 lean set") and rows_of(tab, ".test-set").size == 4
}

test "lean sets add up whatever her misses and hints, until she starts over" {
  tab = open_on("A and B")
  tab.click("Hint")
  run_pair(tab, "FF", "TF")
  finish_round(tab)
  tab.click("Next rule")
  expect tab.is_visible("1 lean set")
  expect rule_on(tab).notation() == "(A and B) or C"
  run_pairs(tab, [("FTF", "TTF"), ("TFF", "TTF"), ("TFF", "TFT")])
  tab.click("Climb")
  expect tab.is_visible("2 lean sets")
  erase_progress(tab)
  expect tab.is_visible("0 lean sets")
}

test "a smallest set keeps the most of her rows, follows her trimming, and costs the lean set" {
  tab = open_on("(A and B) or (C and D)")
  for (first, second) in [("FTFF", "TTFF"), ("TFFT", "TTFT"), ("TFFT", "TFTT"), ("FTTF", "FTTT")] {
    expect not tab.is_visible("Show a smallest set")
    run_pair(tab, first, second)
  }

  rows = rows_of(tab, ".test-set")
  expect tab.is_visible("The set is complete, with 7 cases. It can be done in 5.")
  tab.click("Show a smallest set")
  expect tab.is_focused(css(".trimming"))
  tab.reload()
  expect tab.texts(css(".advice p")) == ["Add FTFT.", "Drop rows 1, 2 and 5."]
  expect rows_of(tab, ".test-set") == rows and not tab.is_visible("Show a smallest set")
  run_pair(tab, "FTFT", "TTFT")
  expect tab.texts(css(".advice p")) == ["Drop rows 1, 2 and 5."]
  drop_rows(tab, [1, 2])
  expect open_tab("/").texts(css(".advice p")) == ["Drop row 5."]
  tab.click("Drop row 5")
  expect tab.is_visible("The set is complete, with 5 cases. That's the fewest possible.")
  expect tab.count(css(".advice")) == 0 and not tab.is_visible("Show a smallest set")
  expect tab.is_visible("4 points") and tab.is_visible("0 lean sets")

  // It's offered again for a set that has grown, but the rule still can't count.
  run_pair(tab, "TTFF", "FTFF")
  tab.reload()
  expect tab.count(css(".advice")) == 0 and tab.is_visible("Show a smallest set")
  drop_rows(tab, [9, 10])
  expect tab.is_visible("The set is complete, with 5 cases. That's the fewest possible.")
  expect tab.is_visible("0 lean sets")
}

test "the advice for six conditions adds three cases, and drops eight rows" {
  set_time_limit(2m)
  tab = twelve_rows()
  expect tab.is_visible("The set is complete, with 12 cases. It can be done in 7.")
  tab.click("Show a smallest set")
  expect tab.texts(css(".advice p"))
    == ["Add FTTFTF, TFTTTF and FTTFTT.", "Drop rows 1, 2, 5, 6, 8, 9, 10 and 12."]
}

test "asking for a smallest set takes back no lean set" {
  tab = lean_at_once()
  expect not tab.is_visible("Show a smallest set")
  run_pair(tab, "FTT", "TTT")
  expect not tab.is_visible("If you look, this rule won’t count as a lean set.")
  tab.click("Show a smallest set")
  expect tab.texts(css(".advice p")) == ["Drop rows 5 and 6."] and tab.is_visible("1 lean set")
}
