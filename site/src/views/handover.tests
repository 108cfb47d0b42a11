import test_tabs { css }
import ../page_helpers { open_on, rows_of, run_pair }

with test_tabs

test "she finds the gaps in a colleague's set, and then completes it" {
  tab = open_on("A and (B or C)", inherited: ["TTT", "FTT", "TFT", "FFF"])
  expect rows_of(tab, ".handover") == ["1TTTT", "2FTTF", "3TFTT", "4FFFF"]
  expect tab.is_disabled("Check my review") and not tab.is_visible("Run both cases")
  expect tab.count(css(".tested, .impossible")) == 0
  for name in ["A", "B", "C", "C"] { tab.click("{name} has no pair") }
  tab.reload()
  tab.click("Check my review")
  expect tab.texts(css(".suspect .badge")) == ["Not a gap", "Right", "Missed"]
  expect tab.texts(css(".suspect small")) == [
    "Rows 1 and 2 show it.",
    "It’s a gap. Rows 1 and 3 differ only in B, but C masked it.",
    "It’s a gap. No two rows differ only in C.",
  ]

  // Only one of her answers builds on a colleague's case, but they earn the same.
  tab.click("Fill the gaps")
  expect tab.is_visible("Show that B matters by itself")
  tab.click("Start from row 3")
  tab.click("C in case 2")
  tab.click("Run both cases")
  run_pair(tab, "TFF", "TTF")
  expect tab.is_visible("2 points")
  expect tab.is_visible("The set is complete, with 6 cases. That's the fewest possible.")
  expect rows_of(tab, ".test-set") == ["1TTTTA", "2FTTFA", "3TFTTC", "4FFFF", "5TFFFBC", "6TTFTB"]
}

test "a shown condition is marked on every row that has its partner, and an open one on none" {
  tab = open_on("A and (B or C)", inherited: ["FTF", "TTF", "FTT", "TTT", "TFT"])
  tab.click("B has no pair")
  expect rows_of(tab, ".handover") == ["1FTFF", "2TTFT", "3FTTF", "4TTTT", "5TFTT"]
  tab.click("Check my review")
  expect rows_of(tab, ".handover") == ["1FTFFA", "2TTFTA", "3FTTFA", "4TTTTA", "5TFTT"]
  tab.click("Fill the gaps")

  // Rows 5 and 6 are then a pair for C, but she has yet to run it.
  run_pair(tab, "TFF", "TTF")
  expect tab.is_visible("1 point")
  expect rows_of(tab, ".test-set") == ["1FTFFA", "2TTFTAB", "3FTTFA", "4TTTTA", "5TFTT", "6TFFFB"]
  run_pair(tab, "TFF", "TFT")
  expect tab.is_visible("2 points")
  expect rows_of(tab, ".test-set") == ["1FTFFA", "2TTFTAB", "3FTTFA", "4TTTTA", "5TFTTC", "6TFFFBC"]
}

test "a condition that can't be shown is explained, and is never asked about" {
  tab = open_on("A or (A and B) or C", inherited: ["FFF", "TFF"])
  expect tab.is_disabled("B has no pair") and tab.has_text(css(".impossible"), "B can’t be shown")
  expect tab.count(css(".impossible")) == 1
  tab.click("C has no pair")
  tab.click("Check my review")
  tab.click("Fill the gaps")
  expect tab.texts(css(".question")) == ["C"]
}

test "a checked review blames only switches that help" {
  tab = open_on("A and (B or not (C and (D or A)))", inherited: ["FFTT", "TFFT", "TTFT", "TFTT"])
  for label in ["A has no pair", "Check my review"] { tab.click(label) }
  expect tab.texts(css(".suspect small"))[..2] == [
    "It’s a gap. Rows 1 and 4 differ only in A, but B and C masked it.",
    "It’s a gap. Rows 2 and 3 differ only in B, but C masked it.",
  ]
}
