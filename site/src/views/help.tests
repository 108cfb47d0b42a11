import test_tabs { css }
import ../page_helpers { erase_progress, open_on, run_pair, save_in }

with test_tabs

test "a round can be played from the keyboard" {
  tab = open_on("A and B")

  // The rule has no C, and there's nothing to go on to yet.
  for pressed in ["shift+c", "n", "b", "shift+a", "r"] { tab.press(pressed) }
  expect tab.is_visible("A matters by itself")
  for pressed in ["n", "h", "shift+b", "r", "n"] { tab.press(pressed) }
  expect tab.is_visible("2 points") and tab.is_visible("1 at the first try")
  expect tab.is_visible("Rule 2 · Anti-ice")
}

test "the keys do nothing in a review until it's checked, and then n goes on to the bench" {
  tab = open_on("A and (B or C)", inherited: ["FTF", "TTF"])
  (screen, saved_text) = (tab.screen(), save_in(tab))
  for pressed in ["r", "h", "a", "n"] {
    tab.press(pressed)
    expect tab.screen() == screen and save_in(tab) == saved_text
  }

  for label in ["B has no pair", "Check my review"] { tab.click(label) }
  tab.press("n")
  expect tab.is_visible("Show that B matters by itself")
  expect tab.texts(css(".knob")) == ["F", "F", "F", "F", "F", "F"]
  expect tab.count(css(".report strong, .hint")) == 0
}

test "starting over asks first, and then forgets everything" {
  tab = open_on("A and B")
  run_pair(tab, "FF", "TF")
  run_pair(tab, "FT", "TT")
  expect not tab.is_visible("Tests that isolate a condition")
  for label in ["How it works", "Start over", "Cancel", "Close"] { tab.click(label) }
  expect tab.is_visible("1 point") and tab.count(css(".trap")) == 1
  erase_progress(tab)
  tab.reload()
  expect tab.is_visible("0 points") and tab.count(css(".trap")) == 0
  expect tab.is_visible("Tests that isolate a condition")
}

test "the help explains trimming" {
  tab = open_on("A and B")
  tab.click("How it works")
  expect tab.is_visible("Trimming a finished set") and tab.has_text(css("dialog"), "A set is lean")
  expect tab.has_text(css("dialog"), "“Use only this pair” drops the other rows")
}
