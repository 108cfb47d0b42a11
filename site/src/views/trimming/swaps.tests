// “Use only this pair”, which swaps a pair in for a condition's other rows.
import json
import test_tabs { css }
import ../../logic/drill { Drill }
import ../../logic/exercise { Exercise }
import ../../logic/helpers { rule_of }
import ../../logic/pairs { valid_pairs }
import ../../logic/round { Round }
import ../../page_helpers { open_on, open_saved, rows_of, run_pair, run_pairs }
import ./trimming_helpers { drop_messages, five_rows, row_numbers, six_rows, use_only_for_a }

with test_tabs

test "one press swaps in a better pair, and names the rows that went until her next run" {
  tab = five_rows()
  expect tab.count(css(".swap")) == 0
  run_pair(tab, "FTF", "TTF")
  expect row_numbers(tab) == "1 2 3 4 5 6" and tab.is_focused("Run both cases")
  tab.click(use_only_for_a)
  expect tab.is_focused(css(".bench"))
  for _ in 0..2 {
    expect drop_messages(tab) == ["Dropped rows 1 and 2."]
    expect tab.is_visible("The set is complete, with 4 cases. That's the fewest possible.")
    expect rows_of(tab, ".test-set") == ["3TFFFBC", "4TTFTAB", "5TFTTC", "6FTFFA"]
    expect tab.texts(css(".score > *")) == ["3 points", "3 at the first try", "1 lean set"]
    expect tab.count(css(".swap, .could-trim")) == 0
    tab.reload()
  }

  tab.click("B in case 1")
  expect drop_messages(tab) == ["Dropped rows 1 and 2."]
  run_pair(tab, "FFF", "TFF")
  expect drop_messages(tab).is_empty()
}

test "there's no swap while a condition is open, or when no other row is marked" {
  tab = open_on("A and (B or C)")
  run_pairs(tab, [("FTT", "TTT"), ("TFF", "TTF"), ("FTF", "TTF")])
  expect tab.is_visible("A matters by itself") and tab.count(css(".swap")) == 0
  run_pairs(tab, [("TFF", "TFT"), ("FTT", "TTT")])
  expect tab.is_visible("3 points") and tab.count(css(".swap")) == 0
}

test "a swap is offered only while the switches are as she ran them, and both cases are in the set" {
  tab = six_rows()
  tab.click("C in case 1")
  expect tab.count(css(".swap")) == 0
  tab.click("C in case 1")
  expect tab.is_visible(use_only_for_a)
  tab.reload()
  expect tab.is_visible(use_only_for_a)
  tab.click("Drop row 6")
  expect tab.count(css(".swap")) == 0
  tab.click("Run both cases")
  tab.click(use_only_for_a)
  expect row_numbers(tab) == "3 4 5 7"
}

test "a swap drops every other pair for its condition" {
  tab = open_on("A and (B or C or D)")
  run_pairs(tab, [("FTTT", "TTTT"), ("TFFF", "TTFF"), ("TFFF", "TFTF"), ("TFFF", "TFFT")])
  run_pairs(tab, [("FTTF", "TTTF"), ("FTFF", "TTFF")])
  tab.click(use_only_for_a)
  expect drop_messages(tab) == ["Dropped rows 1, 2, 7 and 8."]
  expect row_numbers(tab) == "3 4 5 6 9" and tab.is_visible("1 lean set")
}

test "in a handover, she swaps in pairs that build on the colleague's rows" {
  tab = open_on("(A and B) or (C and D)", inherited: ["FTFT", "TTFT", "FTTT", "FFFF"])
  for label in ["B has no pair", "Check my review", "Fill the gaps"] { tab.click(label) }
  run_pairs(tab, [("TFFF", "TTFF"), ("FFTF", "FFTT"), ("TTFT", "TFFT")])
  tab.click("Use only this pair for B")
  expect drop_messages(tab) == ["Dropped rows 5 and 6."]
  expect tab.is_visible("The set is complete, with 7 cases. It can be done in 6.")
  run_pair(tab, "FTTT", "FTTF")
  tab.click("Use only this pair for D")
  expect drop_messages(tab) == ["Dropped rows 7 and 8."] and row_numbers(tab) == "1 2 3 4 9 10"
  expect tab.is_visible("2 points") and tab.is_visible("1 lean set")
}

test "a swap that makes the set lean puts the advice away, and doesn't win back the lean set" {
  tab = five_rows()
  tab.click("Show a smallest set")
  run_pair(tab, "FTF", "TTF")
  expect tab.count(css(".advice")) == 1
  tab.click(use_only_for_a)
  expect row_numbers(tab) == "3 4 5 6" and tab.count(css(".advice")) == 0
  expect tab.is_visible("0 lean sets")
}

test "a swap leaves a row that another condition needs, and doesn't name it" {
  tab = open_on("A and (B or C)")
  run_pairs(tab, [("FTF", "TTF"), ("TFF", "TTF"), ("TFF", "TFT"), ("FTT", "TTT")])
  tab.click(use_only_for_a)
  expect drop_messages(tab) == ["Dropped row 1."] and tab.count(css(".swap")) == 0
  expect rows_of(tab, ".test-set") == ["2TTFTB", "3TFFFBC", "4TFTTC", "5FTTFA", "6TTTTA"]
}

test "there's no swap if every marked row is a colleague's" {
  tab = open_on("A and (B or C)", inherited: ["FTT", "TTT"])
  for label in ["B has no pair", "Check my review", "Fill the gaps"] { tab.click(label) }
  run_pairs(tab, [("TFF", "TTF"), ("TFF", "TFT"), ("FTF", "TTF")])
  expect row_numbers(tab) == "1 2 3 4 5 6" and tab.count(css(".swap")) == 0
}

// Rows 1 and 2 are the other pair for A. C needs the one, and B the other.
test "there's no swap if every marked row is needed" {
  tab = open_on("(A and B) or (C and D)")
  run_pairs(tab, [("FTFT", "TTFT"), ("TFFT", "TTFT"), ("FTFT", "FTTT"), ("FTTF", "FTTT")])
  run_pair(tab, "FTFF", "TTFF")
  expect row_numbers(tab) == "1 2 3 4 5 6 7" and tab.count(css(".swap")) == 0
  run_pair(tab, "FTFT", "TTFT")
  tab.click(use_only_for_a)
  expect drop_messages(tab) == ["Dropped rows 6 and 7."]
}

test "the swap's button goes after a press, even if marked rows had to stay" {
  tab = open_on("(A or B) and (C or D)")
  run_pairs(tab, [("FFFT", "TFFT"), ("FFFT", "FTFT"), ("TFFF", "TFTF"), ("TTFF", "TTFT")])
  run_pair(tab, "FTFF", "FTFT")
  tab.click("Use only this pair for D")
  for _ in 0..2 {
    expect drop_messages(tab) == ["Dropped rows 6 and 7."] and tab.count(css(".swap")) == 0
    expect rows_of(tab, ".test-set")
      == ["1FFFTFAB", "2TFFTTAD", "3FTFTTBD", "4TFFFFCD", "5TFTFTC", "8FTFFFD"]
    tab.reload()
  }
}

test "a swap's message takes a refusal's place, and goes at her next drop or rerun" {
  tab = six_rows()
  tab.click("Drop row 3")
  tab.click(use_only_for_a)
  expect drop_messages(tab) == ["Dropped rows 1 and 2."]
  (label, expected) = each(("Drop row 6", "Row 6 is needed for A."), ("Run both cases", ""))
  tab.click(label)
  expect drop_messages(tab).join("") == expected
}

// A has 31 pairs here, and the set holds them all. Rows 4 to 7 are marked A, but are needed.
test "the largest swap drops 56 rows, and names them within a phone's width" {
  set_time_limit(2m)
  rule = rule_of("A and (B or C or D or E or G)")
  var round = Round(rule, []), drill = Drill(7)
  for condition in 0..6 { _ = round.submit(valid_pairs(rule, 6, condition)[0]) }
  for pair in valid_pairs(rule, 6, 0) { round.add(pair) }
  drill.exercise = Exercise(:ignition, round)

  tab = open_saved(json.encode(drill))
  tab.resize(320, 768)
  run_pair(tab, "FTFFFF", "TTFFFF")
  expect tab.is_visible("The set is complete, with 63 cases. It can be done in 7.")
  tab.click(use_only_for_a)
  from_8_to_62 = List.filled_by(55, i => "{8 + i}").join(", ")
  expect drop_messages(tab) == ["Dropped rows {from_8_to_62} and 63."]
  expect row_numbers(tab) == "1 2 3 4 5 6 7" and not tab.overflows_horizontally(css("html"))
}
