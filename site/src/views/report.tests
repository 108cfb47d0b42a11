import test_tabs { css }
import ../page_helpers { open_on, run_pair }

with test_tabs

fn report_on(rule: Str, first: Str, second: Str) -> List<Text> {
  tab = open_on(rule)
  run_pair(tab, first, second)
  tab.texts(css(".report strong, .report p"))
}

test "a mask is named, and highlighted in the rule and on the switches until one moves" {
  tab = open_on("A or ((B or C) and D)")
  run_pair(tab, "FFTT", "TFTT")
  expect tab.is_visible("C and D masked A")
  expect tab.texts(css(".formula .masking .letter")) == ["B", "C", "D"]
  expect tab.texts(css(".switches .culprit .letter")) == ["C", "D"]
  tab.click("Flip D in both cases")
  expect tab.is_visible("Last run: C and D masked A")
  expect tab.count(css(".masking, .culprit")) == 0
}

// B masks A at the inner gate, and D at the outer one. C and E are set so that they don't.
test "every mask turns red, in the rule, on the switches and in the diagram, and nothing else does" {
  tab = open_on("((A or B) and C) or not (D and E)")
  run_pair(tab, "FTTFT", "TTTFT")
  expect tab.is_visible("B masked A") and tab.has_text(css(".report p"), "not (D and E) is true")
  expect tab.texts(css(".formula .masking .letter")) == ["B", "D", "E"]
  expect tab.texts(css(".formula .culprit .letter")) == ["B", "D"]
  expect tab.texts(css(".switches .culprit .letter")) == ["B", "D"]
  expect tab.texts(css(".block.culprit")) == ["B", "D"]
  expect tab.texts(css(".shut")) == ["or", "or"] and tab.texts(css(".wire-holding")) == ["T", "T"]
}

test "nothing turns red unless one condition differs and is masked" {
  tab = open_on("(A and B) or (not A and C)")

  // These count, cancel out, don't differ, and differ twice.
  (first, second) = each(("FTF", "TTF"), ("FTT", "TTT"), ("FFF", "FFF"), ("FFF", "TFT"))
  run_pair(tab, first, second)
  expect tab.count(css(".report strong")) == 1
  expect tab.count(css(".masking, .culprit, .shut, .wire-holding")) == 0
}

test "each mask is explained" {
  expect report_on("A and (B or not C)", "FFF", "FTF") == [
    "C masked B",
    "The outcome stayed false: not C is true in both cases, which holds the “or” at true whatever B does. It’s also masked at an “and”, where A is false.",
  ]
}

test "a third mask is explained too" {
  expect report_on("((A or B) and C) or D", "FTFT", "TTFT")[1]
    .ends_with("where C is false. It’s also masked at an “or”, where D is true.")
}

test "a condition that cancels itself out isn't blamed on another" {
  expect report_on("(A and B) or (not A and C)", "FTT", "TTT")[0] == "A cancelled itself out"
}

// B is false in every valid pair for A, and it's only C that has to move.
test "a repeated condition's miss isn't blamed on a switch that's set right" {
  tab = open_on("(A and B) or not (A and C)")
  run_pair(tab, "FFF", "TFF")
  expect tab.texts(css(".report strong")) == ["C masked A"]
  expect tab.texts(css(".switches .culprit .letter")) == ["C"]
  expect tab.name_of(css(".trap .pattern"))
    == "Inside a negated “and”, a condition masks a condition."
  tab.click("Flip C in both cases")
  tab.click("Run both cases")
  expect tab.is_visible("A matters by itself")
}

test "a pair with no difference, or several, is refused with the reason" {
  expect report_on("A and B", "TF", "TF")[0] == "The two cases are the same"
  expect report_on("A and B and C", "FFF", "TTT") == [
    "A, B and C differ",
    "The outcome changed, but there’s no telling which of them changed it. A pair needs exactly one condition to differ.",
  ]
  expect report_on("A and B", "TF", "FT")[1].starts_with("The outcome stayed false.")
}

test "a valid pair for another open condition earns its point, once" {
  tab = open_on("A and not B")
  run_pair(tab, "TF", "TT")
  expect tab.is_visible(
    "Only B differs, and the outcome went from true to false. That’s one point."
  )
  run_pair(tab, "TT", "TF")
  expect tab.is_visible(
    "Only B differs, and the outcome went from false to true. B already has a pair."
  )
  expect tab.is_visible("1 point") and tab.is_visible("Show that A matters by itself")
}

// The verdict's title, the red switches, and how many nestings are listed.
fn blame_on(rule: Str, first: Str, second: Str) -> (Text, Text, Int) {
  tab = open_on(rule)
  run_pair(tab, first, second)
  red = tab.texts(css(".switches .culprit .letter"))
  for letters in [".formula .culprit .letter", ".block.culprit"] {
    expect Set.of(tab.texts(css(letters))) == Set.of(red)
  }

  (tab.texts(css(".report strong")).join(""), red.join(""), tab.count(css(".trap")))
}

test "if no mask has a switch that helps, the switches that do are blamed, and no nesting is listed" {
  expect blame_on("A or (B and (C or not A))", "FTT", "TTT") == ("B masked A", "B", 0)
  expect blame_on("A and ((B and (C or D)) or not C)", "TTFT", "TTTT") == ("B masked C", "B", 0)
  expect blame_on("A and (B or not (C and (D or A)))", "FFTT", "TFTT")
    == ("B and C masked A", "BC", 0)
}

test "that verdict says how those switches stand, and flipping one earns the point" {
  expect report_on("A and (B or not (C and (D or A)))", "FFTT", "TFTT")[1]
    == "The outcome stayed false: B is false and C is true in both cases, and as long as that’s so, A can’t change the outcome."
  tab = open_on("A or (B and (C or not A))")
  run_pair(tab, "FTT", "TTT")
  expect tab.texts(css(".report p")) == [
    "The outcome stayed true: B is true in both cases, and as long as that’s so, A can’t change the outcome.",
  ]
  expect tab.count(css(".masking, .shut, .wire-holding")) == 0
  run_pair(tab, "FFT", "TFT")
  expect tab.is_visible("1 point") and tab.is_visible("0 at the first try")
}

test "no switch is blamed for cancelling out, and a condition with no pair keeps its masks" {
  expect blame_on("A or (B and (C or not A))", "FTF", "TTF") == ("A cancelled itself out", "", 0)
  expect blame_on("A or (B and (C or not A))", "FTF", "FTT") == ("A masked C", "A", 0)
}

test "a mask with no switch that helps is passed over for one that has" {
  tab = open_on("A or (B and (C or not A)) or D")
  run_pair(tab, "FTTT", "TTTT")
  expect tab.texts(css(".report strong, .report p")) == [
    "D masked A",
    "The outcome stayed true: D is true in both cases, which holds the “or” at true whatever A does.",
  ]
  expect tab.texts(css(".switches .culprit .letter")) == ["D"]
  expect tab.texts(css(".formula .masking .letter")) == ["D"]
  expect tab.name_of(css(".trap .pattern")) == "Inside an “or”, a condition masks a condition."
}

test "of a mask's switches, one that she has to leave alone isn't blamed" {
  expect blame_on("(A and not B) or (C and A)", "FFT", "FTT") == ("A masked B", "A", 1)
  expect blame_on("(A and B) or (C and D)", "FTTT", "TTTT") == ("C and D masked A", "CD", 1)
  tab = open_on("(A and not B) or (C and A)")
  run_pair(tab, "TFT", "TTT")
  expect tab.is_visible("C masked B") and tab.texts(css(".switches .culprit .letter")) == ["C"]
  expect tab.has_text(css(".report p"), "(C and A) is true in both cases")
  expect tab.name_of(css(".trap .pattern")) == "Inside an “or”, an “and” masks an “and”."
}

test "a change that cancels itself out isn't put down to a mask further out, which is still red" {
  rule = "A or (B and not ((not C and D) or C))"
  expect blame_on(rule, "FFTT", "FFFT") == ("C cancelled itself out", "B", 0)
  expect report_on(rule, "FFTT", "FFFT")[1]
    == "The outcome stayed false: C is in the rule twice, and as one of its paths went true, the other went false. It’s also masked at an “and”, where B is false."
  expect blame_on(rule, "FFTF", "FFFF") == ("B masked C", "B", 1)
}

test "it's masked, and doesn't cancel out, if another input holds the gate where its paths join" {
  expect blame_on("(A and B) or (not A and C) or D", "FTTT", "TTTT") == ("D masked A", "D", 1)
}

test "a condition with no pair can cancel itself out, and that costs the open one nothing" {
  tab = open_on("((A and B) or (not A and B)) and C")
  expect tab.has_text(css(".impossible"), "A can’t be shown")
  run_pair(tab, "FTF", "TTF")
  expect tab.texts(css(".report strong")) == ["A cancelled itself out"]
  expect tab.has_text(css(".report p"), "It’s also masked at an “and”, where C is false.")
  expect tab.texts(css(".switches .culprit .letter")) == ["C"] and tab.count(css(".trap")) == 0
  expect tab.is_visible("Show that B matters by itself")
  run_pair(tab, "FFT", "FTT")
  expect tab.is_visible("1 point") and tab.is_visible("1 at the first try")
}
