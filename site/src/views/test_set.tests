import json
import test_tabs { BrowserTab, css, open_tab }
import ../logic/drill { Drill }
import ../logic/exercise { Exercise }
import ../logic/helpers { rule_of }
import ../logic/pairs { valid_pairs }
import ../logic/round { Round }
import ../page_helpers {
  close_for_save, edit_save, erase_progress, finish_round, miss_save, open_on, open_saved, rows_of,
  rule_on, run_pair, run_pairs, save_in,
}

with test_tabs

test "the set gathers the pairs that count, and lists a shared case once" {
  tab = open_on("A and not B")
  run_pair(tab, "FT", "TT")
  expect rows_of(tab, ".test-set").is_empty()
  run_pair(tab, "FF", "TF")
  expect rows_of(tab, ".test-set") == ["1FFFA", "2TFTA"]
  expect not tab.is_visible("See every valid pair")
  run_pair(tab, "TF", "TT")
  expect rows_of(tab, ".test-set") == ["1FFFA", "2TFTAB", "3TTFB"]
  expect tab.is_visible("The set is complete, with 3 cases. That's the fewest possible.")

  tab.click("See every valid pair")
  expect rows_of(tab, "dialog") == ["1FFFA", "2TFTAB", "3FTF", "4TTFB"]
}

test "the truth table doesn't open by itself after she has started over in another tab" {
  tab = open_on("A and not B")
  finish_round(tab)
  tab.click("See every valid pair")
  another = open_tab("/")
  erase_progress(another)
  finish_round(tab)
  expect tab.is_visible("C matters by itself") and not tab.is_visible(css("dialog"))
  tab.click("See every valid pair")
  expect tab.texts(css("dialog h2")) == [rule_on(tab).notation()]
}

test "a later answer's rows are marked with a condition that she showed earlier" {
  tab = open_on("(A or B) and (C or D)")
  run_pair(tab, "FFTF", "TFTF")
  run_pair(tab, "FFFT", "FTFT")
  run_pair(tab, "TFFF", "TFFT")
  expect rows_of(tab, ".test-set")
    == ["1FFTFFA", "2TFTFTA", "3FFFTFAB", "4FTFTTB", "5TFFFFD", "6TFFTTAD"]
}

test "new rows go at the end, case 1 first, whichever condition she answers first" {
  tab = open_on("A and (B or C)")
  run_pair(tab, "TFT", "TFF")
  run_pair(tab, "TTT", "FTT")
  tab.reload()
  expect rows_of(tab, ".test-set") == ["1TFTTC", "2TFFFC", "3TTTTA", "4FTTFA"]
}

// The page wrote this before rows kept their numbers. She ran TFF with TFT, and then TFF with TTF.
const old_save = `{"seed":7,"exercise":{"system":"ignition","round":{"rule":"A and (B or C)",`
  + `"count":3,"inherited":[],"answers":[{"first":{"switches":1},"second":{"switches":3}},`
  + `{"first":{"switches":1},"second":{"switches":5}}]},"phase":"testing","suspects":[],"focus":1,`
  + `"bench":{"first":{"switches":1},"second":{"switches":3}},`
  + `"last_run":{"pair":{"first":{"switches":1},"second":{"switches":3}},"verdict":{"counts":1},`
  + `"was_open":true},"stumbled":[],"hinted":[]},"stage":"idle","round_number":1,"finished":[],`
  + `"watch_list":{"traps":[]},"points":2,"first_tries":2}`

test "an older save keeps its progress, and its rows with their numbers" {
  tab = open_saved(old_save)
  expect tab.is_visible("2 points") and tab.is_visible("0 lean sets")
  expect rows_of(tab, ".test-set") == ["1TFFFBC", "2TTFTB", "3TFTTC"]
  run_pair(tab, "FFT", "TFT")
  expect rows_of(tab, ".test-set") == ["1TFFFBC", "2TTFTB", "3TFTTAC", "4FFTFA"]
  expect tab.is_visible("3 points") and tab.is_visible("1 lean set")
}

test "an older save's finished rule counts at once if it's lean, and its earlier ones don't" {
  (answer, expected) = each(
    (`{"first":{"switches":4},"second":{"switches":5}},`, "1 lean set"),
    (`{"first":{"switches":6},"second":{"switches":7}},`, "0 lean sets"),
  )

  tab = open_saved(
    old_save
      .replace(`"answers":[`, `"answers":[` + answer)
      .replace(`"round_number":1,"finished":[]`, `"round_number":2,"finished":[["idle",2]]`)
  )

  expect tab.is_visible(expected)
  tab.click("Next rule")
  tab.reload()
  expect tab.is_visible(expected)
}

test "the fewest cases are named once the rule is finished, and also by the way on" {
  tab = open_on("A and (B or C)")
  run_pair(tab, "FTT", "TTT")
  run_pair(tab, "TFF", "TTF")
  expect tab.count(css(".success, .could-trim")) == 0
  run_pair(tab, "TFF", "TFT")
  expect tab.is_visible("The set is complete, with 5 cases. It can be done in 4.")
  expect tab.texts(css(".onward > *")) == ["Your 5 cases could be trimmed to 4.", "Next rule"]
  expect tab.is_focused("Next rule")
}

// The ticket's first case, as far as a set of five rows.
fn five_rows() -> BrowserTab {
  tab = open_on("A and (B or C)")
  run_pairs(tab, [("FTT", "TTT"), ("TFF", "TTF"), ("TFF", "TFT")])
  tab
}

fn six_rows() -> BrowserTab {
  tab = five_rows()
  run_pair(tab, "FTF", "TTF")
  tab
}

fn drop_rows(tab: BrowserTab, numbers: [Int]) {
  for number in numbers { tab.click("Drop row {number}") }
}

test "until the rule is finished, no row can be dropped, and a second pair adds none" {
  tab = open_on("A and (B or C)")
  run_pair(tab, "FTT", "TTT")
  run_pair(tab, "TFF", "TTF")
  run_pair(tab, "FTF", "TTF")
  expect rows_of(tab, ".test-set").size == 4 and not tab.is_visible("Drop row 1")
  run_pair(tab, "TFF", "TFT")
  expect tab.is_visible("Drop row 1")
}

test "she trims a set by adding a pair, and dropping the rows that it frees" {
  tab = five_rows()
  rows: List<Text> = ["1FTTFA", "2TTTTA", "3TFFFBC", "4TTFTB", "5TFTTC"]
  expect rows_of(tab, ".test-set") == rows and tab.count(css(".refusal")) == 0
  tab.click("Drop row 3")
  expect tab.texts(css(".refusal")) == ["Row 3 is needed for B and C."]
  tab.click("Drop row 1")
  tab.reload()
  expect tab.texts(css(".refusal")) == ["Row 1 is needed for A."]
  expect rows_of(tab, ".test-set") == rows

  run_pair(tab, "FTF", "TTF")
  expect tab.count(css(".refusal")) == 0
  tab.click("Drop row 1")
  expect rows_of(tab, ".test-set") == ["2TTTT", "3TFFFBC", "4TTFTAB", "5TFTTC", "6FTFFA"]
  expect tab.is_focused(css(".case-table")) and tab.is_visible("0 lean sets")
  tab.click("Drop row 2")
  expect rows_of(tab, ".test-set") == ["3TFFFBC", "4TTFTAB", "5TFTTC", "6FTFFA"]
  expect tab.is_visible("The set is complete, with 4 cases. That's the fewest possible.")
  expect tab.count(css(".could-trim, .refusal")) == 0 and tab.count(css(".question.shown")) == 3
  expect tab.is_visible("3 points") and tab.is_visible("3 at the first try")
  expect tab.is_visible("1 lean set")
}

test "a colleague's rows always stay, and count toward the fewest" {
  tab = open_on("(A and B) or (C and D)", inherited: ["FTFT", "TTFT", "FTTT", "FFFF"])
  for label in ["B has no pair", "Check my review", "Fill the gaps"] { tab.click(label) }
  run_pair(tab, "TFFF", "TTFF")
  run_pair(tab, "FFTF", "FFTT")
  expect tab.is_visible("The set is complete, with 8 cases. It can be done in 6.")
  for number in 1..=8 { expect tab.is_visible("Drop row {number}") == (number > 4) }
  run_pair(tab, "TTFT", "TFFT")
  run_pair(tab, "FTTT", "FTTF")
  drop_rows(tab, [5, 6, 7, 8])
  expect rows_of(tab, ".test-set")
    == ["1FTFTFAC", "2TTFTTAB", "3FTTTTCD", "4FFFFF", "9TFFTFB", "10FTTFFD"]
  expect tab.is_visible("2 points") and tab.is_visible("1 lean set")
}

test "a condition that can't be shown needs no case" {
  tab = open_on("A and (B or (C and not A))")
  run_pair(tab, "FTF", "TTF")
  run_pair(tab, "TFT", "TTT")
  expect tab.is_visible("The set is complete, with 4 cases. It can be done in 3.")
  run_pair(tab, "TFF", "TTF")
  drop_rows(tab, [3, 4])
  expect rows_of(tab, ".test-set") == ["1FTFFA", "2TTFTAB", "5TFFFB"]
  expect tab.is_visible("The set is complete, with 3 cases. That's the fewest possible.")
}

test "a dropped case comes back under a new number, and a miss adds nothing" {
  tab = six_rows()
  tab.click("Drop row 6")
  tab.click("Run both cases")
  run_pair(tab, "FFF", "TFF")
  expect tab.is_visible("B and C masked A") and tab.count(css(".trap")) == 0
  tab.reload()
  expect rows_of(tab, ".test-set") == ["1FTTFA", "2TTTTA", "3TFFFBC", "4TTFTAB", "5TFTTC", "7FTFFA"]
  tab.click("Climb")
  expect tab.is_visible("Rule 2 · Anti-ice") and not tab.is_visible("Leave it")
  expect tab.is_visible("0 lean sets")
}

// A tab that still shows six rows, though another has taken these steps.
fn out_of_date_after(steps: [Text]) -> BrowserTab {
  other = six_rows()
  older = save_in(other)
  for label in steps { other.click(label) }
  newer = close_for_save(other)

  tab = open_saved(older)
  miss_save(tab, newer)
  expect rows_of(tab, ".test-set").size == 6
  tab
}

test "two tabs can't drop both of a condition's pairs" {
  tab = out_of_date_after(["Drop row 1"])
  tab.click("Drop row 6")
  expect tab.is_visible("Row 6 is needed for A.")
  expect rows_of(tab, ".test-set") == ["2TTTT", "3TFFFBC", "4TTFTAB", "5TFTTC", "6FTFFA"]
}

test "dropping a row that another tab has dropped takes no other row" {
  tab = out_of_date_after(["Drop row 6", "Run both cases"])
  tab.click("Drop row 6")
  expect rows_of(tab, ".test-set").last() == "7FTFFA" and tab.count(css(".refusal")) == 0
}

test "tabs share the trimming" {
  one = six_rows()
  another = open_tab("/")
  one.click("Drop row 1")
  another.click("Drop row 2")
  expect rows_of(one, ".test-set") == ["3TFFFBC", "4TTFTAB", "5TFTTC", "6FTFFA"]
  expect one.is_visible("1 lean set") and another.is_visible("1 lean set")
}

// The ticket's second case, as far as a set that's lean without trimming.
fn lean_at_once() -> BrowserTab {
  tab = open_on("A and (B or C)")
  run_pairs(tab, [("TFT", "TFF"), ("TFF", "TTF"), ("FFT", "TFT")])
  tab
}

test "a set that's lean at once counts, and stays counted once whatever she adds or drops" {
  tab = lean_at_once()
  expect rows_of(tab, ".test-set") == ["1TFTTAC", "2TFFFBC", "3TTFTB", "4FFTFA"]
  expect tab.is_visible("1 lean set")
  run_pair(tab, "FTT", "TTT")
  tab.reload()
  expect rows_of(tab, ".test-set")[4..] == ["5FTTFA", "6TTTTA"]
  expect tab.is_visible("The set is complete, with 6 cases. It can be done in 4.")
  for number in [5, 6] {
    expect tab.is_visible("1 lean set")
    tab.click("Drop row {number}")
  }

  expect tab.is_visible("1 lean set") and rows_of(tab, ".test-set").size == 4
}

test "lean sets add up whatever her misses and hints, until she starts over" {
  tab = open_on("A and B")
  tab.click("Hint")
  run_pair(tab, "FF", "TF")
  finish_round(tab)
  tab.click("Next rule")
  expect tab.is_visible("1 lean set")
  expect rule_on(tab).notation() == "(A and B) or C"
  run_pairs(tab, [("FTF", "TTF"), ("TFF", "TTF"), ("TFF", "TFT")])
  tab.click("Climb")
  expect tab.is_visible("2 lean sets")
  erase_progress(tab)
  expect tab.is_visible("0 lean sets")
}

test "a smallest set keeps the most of her rows, follows her trimming, and costs the lean set" {
  tab = open_on("(A and B) or (C and D)")
  for (first, second) in [("FTFF", "TTFF"), ("TFFT", "TTFT"), ("TFFT", "TFTT"), ("FTTF", "FTTT")] {
    expect not tab.is_visible("Show a smallest set")
    run_pair(tab, first, second)
  }

  rows = rows_of(tab, ".test-set")
  expect tab.is_visible("The set is complete, with 7 cases. It can be done in 5.")
  tab.click("Show a smallest set")
  expect tab.is_focused(css(".trimming"))
  tab.reload()
  expect tab.texts(css(".advice p")) == ["Add FTFT.", "Drop rows 1, 2 and 5."]
  expect rows_of(tab, ".test-set") == rows and not tab.is_visible("Show a smallest set")
  run_pair(tab, "FTFT", "TTFT")
  expect tab.texts(css(".advice p")) == ["Drop rows 1, 2 and 5."]
  drop_rows(tab, [1, 2])
  expect open_tab("/").texts(css(".advice p")) == ["Drop row 5."]
  tab.click("Drop row 5")
  expect tab.is_visible("The set is complete, with 5 cases. That's the fewest possible.")
  expect tab.count(css(".advice")) == 0 and not tab.is_visible("Show a smallest set")
  expect tab.is_visible("4 points") and tab.is_visible("0 lean sets")

  // It's offered again for a set that has grown, but the rule still can't count.
  run_pair(tab, "TTFF", "FTFF")
  tab.reload()
  expect tab.count(css(".advice")) == 0 and tab.is_visible("Show a smallest set")
  drop_rows(tab, [9, 10])
  expect tab.is_visible("The set is complete, with 5 cases. That's the fewest possible.")
  expect tab.is_visible("0 lean sets")
}

test "asking for a smallest set takes back no lean set" {
  tab = lean_at_once()
  expect not tab.is_visible("Show a smallest set")
  run_pair(tab, "FTT", "TTT")
  expect not tab.is_visible("If you look, this rule won’t count as a lean set.")
  tab.click("Show a smallest set")
  expect tab.texts(css(".advice p")) == ["Drop rows 5 and 6."] and tab.is_visible("1 lean set")
}

test "a tab that's out of date shows no advice for a set that another has made lean" {
  tab = out_of_date_after(["Drop row 1", "Drop row 2"])
  expect tab.is_visible("If you look, this rule won’t count as a lean set.")
  tab.click("Show a smallest set")
  expect tab.is_visible("1 lean set")
  run_pair(tab, "FTT", "TTT")
  expect tab.count(css(".advice")) == 0
}

const use_only_for_a = "Use only this pair for A"

fn row_numbers(tab: BrowserTab) -> Text { tab.texts(css(".test-set .case-number")).join(" ") }

// Whatever the page says about her last drop.
fn drop_messages(tab: BrowserTab) -> List<Text> { tab.texts(css(".trimming .alert")) }

test "one press swaps in a better pair, and names the rows that went until her next run" {
  tab = five_rows()
  expect tab.count(css(".swap")) == 0
  run_pair(tab, "FTF", "TTF")
  expect row_numbers(tab) == "1 2 3 4 5 6" and tab.is_focused("Run both cases")
  tab.click(use_only_for_a)
  expect tab.is_focused(css(".bench"))
  for _ in 0..2 {
    expect drop_messages(tab) == ["Dropped rows 1 and 2."]
    expect tab.is_visible("The set is complete, with 4 cases. That's the fewest possible.")
    expect rows_of(tab, ".test-set") == ["3TFFFBC", "4TTFTAB", "5TFTTC", "6FTFFA"]
    expect tab.texts(css(".score > *")) == ["3 points", "3 at the first try", "1 lean set"]
    expect tab.count(css(".swap, .could-trim")) == 0
    tab.reload()
  }

  tab.click("B in case 1")
  expect drop_messages(tab) == ["Dropped rows 1 and 2."]
  run_pair(tab, "FFF", "TFF")
  expect drop_messages(tab).is_empty()
}

test "there's no swap while a condition is open, or when no other row is marked" {
  tab = open_on("A and (B or C)")
  run_pairs(tab, [("FTT", "TTT"), ("TFF", "TTF"), ("FTF", "TTF")])
  expect tab.is_visible("A matters by itself") and tab.count(css(".swap")) == 0
  run_pairs(tab, [("TFF", "TFT"), ("FTT", "TTT")])
  expect tab.is_visible("3 points") and tab.count(css(".swap")) == 0
}

test "a swap is offered only while the switches are as she ran them, and both cases are in the set" {
  tab = six_rows()
  tab.click("C in case 1")
  expect tab.count(css(".swap")) == 0
  tab.click("C in case 1")
  expect tab.is_visible(use_only_for_a)
  tab.reload()
  expect tab.is_visible(use_only_for_a)
  tab.click("Drop row 6")
  expect tab.count(css(".swap")) == 0
  tab.click("Run both cases")
  tab.click(use_only_for_a)
  expect row_numbers(tab) == "3 4 5 7"
}

test "a swap drops every other pair for its condition" {
  tab = open_on("A and (B or C or D)")
  run_pairs(tab, [("FTTT", "TTTT"), ("TFFF", "TTFF"), ("TFFF", "TFTF"), ("TFFF", "TFFT")])
  run_pairs(tab, [("FTTF", "TTTF"), ("FTFF", "TTFF")])
  tab.click(use_only_for_a)
  expect drop_messages(tab) == ["Dropped rows 1, 2, 7 and 8."]
  expect row_numbers(tab) == "3 4 5 6 9" and tab.is_visible("1 lean set")
}

test "in a handover, she swaps in pairs that build on the colleague's rows" {
  tab = open_on("(A and B) or (C and D)", inherited: ["FTFT", "TTFT", "FTTT", "FFFF"])
  for label in ["B has no pair", "Check my review", "Fill the gaps"] { tab.click(label) }
  run_pairs(tab, [("TFFF", "TTFF"), ("FFTF", "FFTT"), ("TTFT", "TFFT")])
  tab.click("Use only this pair for B")
  expect drop_messages(tab) == ["Dropped rows 5 and 6."]
  expect tab.is_visible("The set is complete, with 7 cases. It can be done in 6.")
  run_pair(tab, "FTTT", "FTTF")
  tab.click("Use only this pair for D")
  expect drop_messages(tab) == ["Dropped rows 7 and 8."] and row_numbers(tab) == "1 2 3 4 9 10"
  expect tab.is_visible("2 points") and tab.is_visible("1 lean set")
}

test "a swap that makes the set lean puts the advice away, and doesn't win back the lean set" {
  tab = five_rows()
  tab.click("Show a smallest set")
  run_pair(tab, "FTF", "TTF")
  expect tab.count(css(".advice")) == 1
  tab.click(use_only_for_a)
  expect row_numbers(tab) == "3 4 5 6" and tab.count(css(".advice")) == 0
  expect tab.is_visible("0 lean sets")
}

test "a swap leaves a row that another condition needs, and doesn't name it" {
  tab = open_on("A and (B or C)")
  run_pairs(tab, [("FTF", "TTF"), ("TFF", "TTF"), ("TFF", "TFT"), ("FTT", "TTT")])
  tab.click(use_only_for_a)
  expect drop_messages(tab) == ["Dropped row 1."] and tab.count(css(".swap")) == 0
  expect rows_of(tab, ".test-set") == ["2TTFTB", "3TFFFBC", "4TFTTC", "5FTTFA", "6TTTTA"]
}

test "there's no swap if every marked row is a colleague's" {
  tab = open_on("A and (B or C)", inherited: ["FTT", "TTT"])
  for label in ["B has no pair", "Check my review", "Fill the gaps"] { tab.click(label) }
  run_pairs(tab, [("TFF", "TTF"), ("TFF", "TFT"), ("FTF", "TTF")])
  expect row_numbers(tab) == "1 2 3 4 5 6" and tab.count(css(".swap")) == 0
}

// Rows 1 and 2 are the other pair for A. C needs the one, and B the other.
test "there's no swap if every marked row is needed" {
  tab = open_on("(A and B) or (C and D)")
  run_pairs(tab, [("FTFT", "TTFT"), ("TFFT", "TTFT"), ("FTFT", "FTTT"), ("FTTF", "FTTT")])
  run_pair(tab, "FTFF", "TTFF")
  expect row_numbers(tab) == "1 2 3 4 5 6 7" and tab.count(css(".swap")) == 0
  run_pair(tab, "FTFT", "TTFT")
  tab.click(use_only_for_a)
  expect drop_messages(tab) == ["Dropped rows 6 and 7."]
}

test "the swap's button goes after a press, even if marked rows had to stay" {
  tab = open_on("(A or B) and (C or D)")
  run_pairs(tab, [("FFFT", "TFFT"), ("FFFT", "FTFT"), ("TFFF", "TFTF"), ("TTFF", "TTFT")])
  run_pair(tab, "FTFF", "FTFT")
  tab.click("Use only this pair for D")
  for _ in 0..2 {
    expect drop_messages(tab) == ["Dropped rows 6 and 7."] and tab.count(css(".swap")) == 0
    expect rows_of(tab, ".test-set")
      == ["1FFFTFAB", "2TFFTTAD", "3FTFTTBD", "4TFFFFCD", "5TFTFTC", "8FTFFFD"]
    tab.reload()
  }
}

test "an older save whose last swap dropped nothing still loads, and names no rows" {
  tab = six_rows()
  tab.click(use_only_for_a)
  edit_save(tab, `"swapped_out":[1,2]`, `"swapped_out":[]`)
  expect row_numbers(tab) == "3 4 5 6" and drop_messages(tab).is_empty()
}

test "a swap's message takes a refusal's place, and goes at her next drop or rerun" {
  tab = six_rows()
  tab.click("Drop row 3")
  tab.click(use_only_for_a)
  expect drop_messages(tab) == ["Dropped rows 1 and 2."]
  (label, expected) = each(("Drop row 6", "Row 6 is needed for A."), ("Run both cases", ""))
  tab.click(label)
  expect drop_messages(tab).join("") == expected
}

test "tabs share a swap and its message" {
  one = six_rows()
  another = open_tab("/")
  another.click(use_only_for_a)
  expect drop_messages(one) == ["Dropped rows 1 and 2."] and row_numbers(one) == "3 4 5 6"
  expect one.count(css(".swap")) == 0
}

test "a swap that another tab has taken off offer only brings the tab up to date" {
  (steps, rows, message, offers) = each(
    ("C in case 1", "1 2 3 4 5 6", "", 0),
    ("Drop row 6", "1 2 3 4 5", "", 0),
    ("Drop row 3, C in case 1", "1 2 3 4 5 6", "Row 3 is needed for B and C.", 0),
    ("Use only this pair for A", "3 4 5 6", "Dropped rows 1 and 2.", 0),
    // Here A's old pair is on offer instead.
    ("Flip C in both cases, Run both cases", "1 2 3 4 5 6", "", 1),
  )

  tab = out_of_date_after(steps.split_text(", ").list().map(step => Text(step)))
  saved_text = save_in(tab)
  tab.click(use_only_for_a)
  expect row_numbers(tab) == rows and drop_messages(tab).join("") == message
  expect tab.count(css(".swap")) == offers and save_in(tab) == saved_text
}

test "a pair is still on offer if another tab has run it the other way round" {
  tab = out_of_date_after(["Flip A in both cases", "Run both cases"])
  tab.click(use_only_for_a)
  expect drop_messages(tab) == ["Dropped rows 1 and 2."] and row_numbers(tab) == "3 4 5 6"
}

// A has 31 pairs here, and the set holds them all. Rows 4 to 7 are marked A, but are needed.
test "the largest swap drops 56 rows, and names them within a phone's width" {
  set_time_limit(2m)
  rule = rule_of("A and (B or C or D or E or G)")
  var round = Round(rule, []), drill = Drill(7)
  for condition in 0..6 { _ = round.submit(valid_pairs(rule, 6, condition)[0]) }
  for pair in valid_pairs(rule, 6, 0) { round.add(pair) }
  drill.exercise = Exercise(:ignition, round)

  tab = open_saved(json.encode(drill))
  tab.resize(320, 768)
  run_pair(tab, "FTFFFF", "TTFFFF")
  expect tab.is_visible("The set is complete, with 63 cases. It can be done in 7.")
  tab.click(use_only_for_a)
  from_8_to_62 = List.filled_by(55, i => "{8 + i}").join(", ")
  expect drop_messages(tab) == ["Dropped rows {from_8_to_62} and 63."]
  expect row_numbers(tab) == "1 2 3 4 5 6 7" and not tab.overflows_horizontally(css("html"))
}
