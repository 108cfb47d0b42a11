import test_tabs { css, open_tab }
import ./page_helpers { finish_round, open_on, run_pair }

with test_tabs

test "a valid pair earns a point, and leads on to the next condition and the next rule" {
  tab = open_on("A and B")
  expect tab.texts(css(".formula")) == ["A Start selected and B Flameout sensed"]
  run_pair(tab, "FF", "TF")
  expect tab.is_visible("0 points") and not tab.is_visible("Next condition")
  run_pair(tab, "FT", "TT")
  expect tab.is_visible("1 point") and tab.is_focused("Next condition")
  tab.click("Next condition")
  expect tab.texts(css("h3")) == ["Show that B matters by itself"]
  run_pair(tab, "TT", "TF")
  expect tab.is_visible("2 points") and tab.is_visible("1 at the first try")
  tab.click("Next rule")
  expect tab.is_visible("Rule 2 · Anti-ice")
}

test "a switch moves its own case, and the button between them moves both" {
  tab = open_on("A and B")
  tab.click("A in case 2")
  tab.click("Flip B in both cases")
  expect tab.texts(css(".knob")) == ["F", "T", "T", "T"]
  expect tab.texts(css(".differs .letter")) == ["A"]
}

test "a reload keeps the rule and the switches" {
  tab = open_tab("/")
  rule = tab.texts(css(".formula"))
  tab.click("B in case 2")
  tab.reload()
  expect tab.texts(css(".formula")) == rule and tab.is_checked("B in case 2")
}

test "the bench turns to whichever open condition was tried" {
  tab = open_on("A and B")
  run_pair(tab, "FF", "FT")
  expect tab.is_visible("A masked B") and tab.is_visible("Show that B matters by itself")
  expect tab.texts(css(".tested .letter, .block.tested")) == ["B", "B", "B", "B"]
  tab.click("Work on A")
  expect tab.is_visible("Show that A matters by itself") and not tab.is_visible("A masked B")
}

test "a hint costs no credit, but the pair isn't a first try" {
  tab = open_on("(A or B) and not C")
  tab.click("Hint")
  expect tab.texts(css(".hint"))
    == ["In both cases, keep “B” false, and “not C” true. Let only A differ."]
  run_pair(tab, "FFF", "TFF")
  expect tab.is_visible("1 point") and tab.is_visible("0 at the first try")
  tab.click("Next condition")
  expect tab.count(css(".hint")) == 0
}

test "the prompt and the hint are about the condition in hand" {
  tab = open_on("(A or B) and not C")
  tab.click("Work on C")
  tab.click("Hint")
  expect tab.has_text(css(".report"), "differ only in C and")
  expect tab.texts(css(".hint")) == ["In both cases, keep “A or B” true. Let only C differ."]
}

test "the largest rule and its test set fit a phone and a laptop" {
  set_time_limit(2m)
  tab = open_on("not (A or (not B and not (C or D))) and (E or not G)")
  tab.resize(each(360, 1280), 800)
  finish_round(tab)
  for part in ["html", ".formula", ".case-table"] {
    expect not tab.overflows_horizontally(css(part))
  }
}
