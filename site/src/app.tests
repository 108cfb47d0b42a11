import test_tabs { css, open_tab }
import ./logic/helpers { rule_of }
import ./logic/nesting { nestings_around }
import ./page_helpers { finish_round, open_on, run_pair }
import ./views/trimming/trimming_helpers { twelve_rows }

with test_tabs

test "a valid pair earns a point, and leads on to the next condition and the next rule" {
  tab = open_on("A and B")
  expect tab.texts(css(".formula")) == ["A Start selected and B Flameout sensed"]
  run_pair(tab, "FF", "TF")
  expect tab.is_visible("0 points") and not tab.is_visible("Next condition")
  run_pair(tab, "FT", "TT")
  expect tab.is_visible("1 point") and tab.is_focused("Next condition")
  tab.click("Next condition")
  expect tab.texts(css("h3")) == ["Show that B matters by itself"]
  run_pair(tab, "TT", "TF")
  expect tab.is_visible("2 points") and tab.is_visible("1 at the first try")
  tab.click("Next rule")
  expect tab.is_visible("Rule 2 · Anti-ice")
}

test "a switch moves its own case, and the button between them moves both" {
  tab = open_on("A and B")
  tab.click("A in case 2")
  tab.click("Flip B in both cases")
  expect tab.texts(css(".knob")) == ["F", "T", "T", "T"]
  expect tab.texts(css(".differs .letter")) == ["A"]
}

test "a reload keeps the rule and the switches" {
  tab = open_tab("/")
  rule = tab.texts(css(".formula"))
  tab.click("B in case 2")
  tab.reload()
  expect tab.texts(css(".formula")) == rule and tab.is_checked("B in case 2")
}

test "the bench turns to whichever open condition was tried" {
  tab = open_on("A and B")
  run_pair(tab, "FF", "FT")
  expect tab.is_visible("A masked B") and tab.is_visible("Show that B matters by itself")
  expect tab.texts(css(".tested .letter, .block.tested")) == ["B", "B", "B", "B"]
  tab.click("Work on A")
  expect tab.is_visible("Show that A matters by itself") and not tab.is_visible("A masked B")
}

test "a hint costs no credit, but the pair isn't a first try" {
  tab = open_on("(A or B) and not C")
  tab.click("Hint")
  expect tab.texts(css(".hint"))
    == ["In both cases, keep “B” false, and “not C” true. Let only A differ."]
  run_pair(tab, "FFF", "TFF")
  expect tab.is_visible("1 point") and tab.is_visible("0 at the first try")
  tab.click("Next condition")
  expect tab.count(css(".hint")) == 0
}

test "the prompt and the hint are about the condition in hand" {
  tab = open_on("(A or B) and not C")
  tab.click("Work on C")
  tab.click("Hint")
  expect tab.has_text(css(".report"), "differ only in C and")
  expect tab.texts(css(".hint")) == ["In both cases, keep “A or B” true. Let only C differ."]
}

test "a repeated condition has a second row with no switches, and its hint spells out a pair" {
  tab = open_on("(A and B) or (not A and C)")
  rows = tab.texts(css(".switch-row .name")).map(row => row.replace(" ", ""))
  expect rows == ["AStartselected", "BFlameoutsensed", "Aagain", "CHeavyrain"]
  expect tab.count(css(".switch-row.repeat")) == 1
  expect tab.count(css(".switch-row.repeat button")) == 0
  tab.click("Hint")
  expect tab.texts(css(".hint"))
    == ["In both cases, keep “B” true, and “C” false. Let only A differ."]
}

test "the largest rule and its test set fit a phone and a laptop" {
  set_time_limit(2m)
  tab = open_on("not (A or (not B and not (C or D))) and (E or not G)")
  tab.resize(each(360, 1280), 800)
  finish_round(tab)
  for part in ["html", ".formula", ".case-table"] {
    expect not tab.overflows_horizontally(css(part))
  }
}

// The first two are among the longest of 20,000 that the writer drafted. In the third, a miss has
// five masks to explain, and the fourth has a repeat and a condition that can't be shown. In the
// last, a change cancels itself out with three masks further out.
test "with six conditions, the bench's buttons fit a laptop's window" {
  set_time_limit(2m)
  (rule, first, second) = each(
    (
      "not (not A and not B) or not (not (not C or D) and not (not E or not G))",
      "TTTTTT",
      "TTTTTF",
    ),
    ("not (not A or (not B and not C)) and not (D or not (not E and not G))", "FFFTTT", "FFFTTF"),
    ("not A or (not B and (not C or (not D and (not E or G))))", "FTFTFF", "FTFTFT"),
    ("not (not A and (B or not A)) or (not C and not (D or not E))", "TTTTT", "TTTTF"),
    ("(((not A or (A and B)) and not C) or not D) and not E", "FTTFT", "TTTFT"),
  )

  widest = nestings_around(rule_of("not (not (A and B) and not (C and D))"), 0)[1]
  tab = open_on(rule, returning: widest)
  tab.resize(1366, 768)
  run_pair(tab, first, second)
  tab.click("Hint")
  expect tab.count(css(".report-masked")) == 1

  // The page may have scrolled, so this goes by the top of the document.
  (page, button) = (tab.bounding_box(css("html")), tab.bounding_box("Run both cases"))
  expect button.y + button.height - page.y <= 768
}

// The same rules, but the first has an "and" at its top, so that A has a second pair to swap in.
test "with a swap on offer, a six-condition bench fits a laptop's window and a phone's width" {
  set_time_limit(2m)
  (rule, first, second) = each(
    (
      "not (not A and not B) and not (not (not C or D) and not (not E or not G))",
      "FFTFTF",
      "TFTFTF",
    ),
    ("not (not A or (not B and not C)) and not (D or not (not E and not G))", "FTTFFF", "TTTFFF"),
    ("not A or (not B and (not C or (not D and (not E or G))))", "FTTTTT", "TTTTTT"),
    ("not (not A and (B or not A)) or (not C and not (D or not E))", "FTTTT", "TTTTT"),
  )

  widest = nestings_around(rule_of("not (not (A and B) and not (C and D))"), 0)[1]
  tab = open_on(rule, returning: widest)
  tab.resize(1366, 768)
  finish_round(tab)
  run_pair(tab, first, second)
  expect tab.count(css(".swap")) == 1
  (page, bench) = (tab.bounding_box(css("html")), tab.bounding_box(css(".bench")))
  expect bench.y + bench.height - page.y <= 768
  for width in [320, 360, 640] {
    tab.resize(width, 768)
    for part in ["html", ".bench", ".report", ".swap"] {
      expect not tab.overflows_horizontally(css(part))
    }
  }
}

test "a second tap where the swap's button was can't land on the bench's other buttons" {
  tab = open_on("A and (B or C)")
  tab.resize(each(320, 390, 1366), 768)
  finish_round(tab)
  run_pair(tab, "FTT", "TTT")
  (bench, swap) = (tab.bounding_box(css(".bench")), tab.bounding_box(css(".swap")))
  tab.click(css(".swap"))
  footer = tab.bounding_box(css(".bench footer")).y - tab.bounding_box(css(".bench")).y
  expect tab.count(css(".swap")) == 0 and swap.y + swap.height - bench.y <= footer
}

test "on a phone, a “not” stays level with its bracket" {
  tab = open_on("not (A or (not B and not (C or D))) and (E or not G)")
  tab.resize(each(320, 360), 800)
  word = tab.bounding_box(css(".formula > .part > .negated > .operator"))
  bracket = tab.bounding_box(css(".formula > .part > .negated > .part > .bracket:first-child"))
  expect word.x < bracket.x and (word.y - bracket.y).abs() < word.height / 2
}

test "a set that's being trimmed fits a phone and a laptop, with its buttons" {
  set_time_limit(2m)
  tab = twelve_rows()
  tab.click("Show a smallest set")
  tab.click("Drop row 12")
  for width in [320, 360, 1366] {
    tab.resize(width, 768)
    for part in ["html", ".bench", ".test-set", ".case-table"] {
      expect not tab.overflows_horizontally(css(part))
    }
  }
}
