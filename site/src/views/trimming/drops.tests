// Adding and dropping rows in a finished set, and the fewest cases that it could have.
import test_tabs { css }
import ../../page_helpers { open_on, rows_of, run_pair, run_pairs }
import ./trimming_helpers { drop_messages, drop_rows, five_rows, six_rows }

with test_tabs

test "the fewest cases are named once the rule is finished, and also by the way on" {
  tab = open_on("A and (B or C)")
  run_pair(tab, "FTT", "TTT")
  run_pair(tab, "TFF", "TTF")
  expect tab.count(css(".success, .could-trim")) == 0
  run_pair(tab, "TFF", "TFT")
  expect tab.is_visible("The set is complete, with 5 cases. It can be done in 4.")
  expect tab.texts(css(".onward > *")) == ["Your 5 cases could be trimmed to 4.", "Next rule"]
  expect tab.is_focused("Next rule")
}

test "until the rule is finished, no row can be dropped, and a second pair adds none" {
  tab = open_on("A and (B or C)")
  run_pair(tab, "FTT", "TTT")
  run_pair(tab, "TFF", "TTF")
  run_pair(tab, "FTF", "TTF")
  expect rows_of(tab, ".test-set").size == 4 and not tab.is_visible("Drop row 1")
  run_pair(tab, "TFF", "TFT")
  expect tab.is_visible("Drop row 1")
}

test "she trims a set by adding a pair, and dropping the rows that it frees" {
  tab = five_rows()
  rows: List<Text> = ["1FTTFA", "2TTTTA", "3TFFFBC", "4TTFTB", "5TFTTC"]
  expect rows_of(tab, ".test-set") == rows and tab.count(css(".refusal")) == 0
  tab.click("Drop row 3")
  expect tab.texts(css(".refusal")) == ["Row 3 is needed for B and C."]
  tab.click("Drop row 1")
  tab.reload()
  expect tab.texts(css(".refusal")) == ["Row 1 is needed for A."]
  expect rows_of(tab, ".test-set") == rows

  run_pair(tab, "FTF", "TTF")
  expect tab.count(css(".refusal")) == 0
  tab.click("Drop row 1")
  expect rows_of(tab, ".test-set") == ["2TTTT", "3TFFFBC", "4TTFTAB", "5TFTTC", "6FTFFA"]
  expect tab.is_focused(css(".case-table")) and tab.is_visible("0 lean sets")
  tab.click("Drop row 2")
  expect rows_of(tab, ".test-set") == ["3TFFFBC", "4TTFTAB", "5TFTTC", "6FTFFA"]
  expect tab.is_visible("The set is complete, with 4 cases. That's the fewest possible.")
  expect tab.count(css(".could-trim, .refusal")) == 0 and tab.count(css(".question.shown")) == 3
  expect tab.is_visible("3 points") and tab.is_visible("3 at the first try")
  expect tab.is_visible("1 lean set")
}

test "a refusal stays when she starts from a row, and so does the last verdict" {
  tab = open_on("A and B and C")
  run_pairs(tab, [("FTT", "TTT"), ("TFT", "TTT"), ("TTF", "TTT")])
  tab.click("Drop row 2")
  expect drop_messages(tab) == ["Row 2 is needed for A, B and C."]
  tab.click("Start from row 1")
  expect drop_messages(tab) == ["Row 2 is needed for A, B and C."]
  expect tab.texts(css(".knob")) == ["F", "F", "T", "T", "T", "T"]
  expect tab.texts(css(".report strong")) == ["Last run: C matters by itself"]
}

test "a colleague's rows always stay, and count toward the fewest" {
  tab = open_on("(A and B) or (C and D)", inherited: ["FTFT", "TTFT", "FTTT", "FFFF"])
  for label in ["B has no pair", "Check my review", "Fill the gaps"] { tab.click(label) }
  run_pair(tab, "TFFF", "TTFF")
  run_pair(tab, "FFTF", "FFTT")
  expect tab.is_visible("The set is complete, with 8 cases. It can be done in 6.")
  for number in 1..=8 { expect tab.is_visible("Drop row {number}") == (number > 4) }
  run_pair(tab, "TTFT", "TFFT")
  run_pair(tab, "FTTT", "FTTF")
  drop_rows(tab, [5, 6, 7, 8])
  expect rows_of(tab, ".test-set")
    == ["1FTFTFAC", "2TTFTTAB", "3FTTTTCD", "4FFFFF", "9TFFTFB", "10FTTFFD"]
  expect tab.is_visible("2 points") and tab.is_visible("1 lean set")
}

test "a condition that can't be shown needs no case" {
  tab = open_on("A and (B or (C and not A))")
  run_pair(tab, "FTF", "TTF")
  run_pair(tab, "TFT", "TTT")
  expect tab.is_visible("The set is complete, with 4 cases. It can be done in 3.")
  run_pair(tab, "TFF", "TTF")
  drop_rows(tab, [3, 4])
  expect rows_of(tab, ".test-set") == ["1FTFFA", "2TTFTAB", "5TFFFB"]
  expect tab.is_visible("The set is complete, with 3 cases. That's the fewest possible.")
}

test "a dropped case comes back under a new number, and a miss adds nothing" {
  tab = six_rows()
  tab.click("Drop row 6")
  tab.click("Run both cases")
  run_pair(tab, "FFF", "TFF")
  expect tab.is_visible("B and C masked A") and tab.count(css(".trap")) == 0
  tab.reload()
  expect rows_of(tab, ".test-set") == ["1FTTFA", "2TTTTA", "3TFFFBC", "4TTFTAB", "5TFTTC", "7FTFFA"]
  tab.click("Climb")
  expect tab.is_visible("Rule 2 · Anti-ice") and not tab.is_visible("Leave it")
  expect tab.is_visible("0 lean sets")
}
