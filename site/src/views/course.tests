import test_tabs { css, open_tab }
import ../page_helpers {
  close_for_save, finish_round, miss_save, open_on, run_pair, run_pairs, save_in,
}

with test_tabs

test "the whole course can be played, and ends in a debrief" {
  set_time_limit(5m)
  tab = open_tab("/")
  tab.click("Hint")
  var asked = 0
  for stage in ["Idle", "Taxi", "Climb", "Handover", "Crosswind"] {
    for percent in [50, 100] {
      expect tab.texts(css("[aria-current=step] b")) == [stage]
      expect tab.is_visible("Check my review") == (stage == "Handover")
      expect not tab.is_visible("Course complete")
      finish_round(tab)
      asked += tab.count(css(".question.shown"))
      expect tab.attribute(css("[aria-current=step] .track span"), "style") == "width: {percent}%;"
      tab.click("Next rule")
    }
  }

  expect tab.is_visible("Course complete") and tab.is_visible("{asked} points")
  expect tab.has_text(css(".debrief"), "isolated {asked} conditions, {asked - 1} of them")
  expect tab.texts(css("[aria-current=step] b")) == ["Cruise"]
}

test "jumping to a stage asks first if that would abandon some work" {
  tab = open_on("A and B")
  run_pair(tab, "FT", "TT")
  tab.click("Handover")
  tab.click("Cancel")
  expect tab.is_visible("Rule 1 · Ignition")
  tab.click("Handover")
  tab.click("Leave it")
  expect tab.is_visible("Check my review") and tab.is_visible("1 point")
  tab.click("Taxi")
  expect tab.is_visible("Rule 3 · Compressor")
}

const question = "Leave this rule unfinished?"

test "a tick in a review, or a checked review, is worth asking about" {
  tab = open_on("A and (B or C)", inherited: ["FTF", "TTF"])
  tab.click("B has no pair")
  saved_text = save_in(tab)
  tab.click("Taxi")
  expect tab.is_visible(question)
  tab.click("Cancel")
  expect tab.is_visible("Rule 1 · Ignition") and tab.is_checked("B has no pair")
  expect save_in(tab) == saved_text
  tab.click("Check my review")
  tab.click("Taxi")
  expect tab.is_visible(question)
}

test "a tick that she has taken back isn't" {
  tab = open_on("A and (B or C)", inherited: ["FTF", "TTF"])
  for label in ["B has no pair", "B has no pair", "Taxi"] { tab.click(label) }
  expect tab.is_visible("Rule 2 · Anti-ice") and not tab.is_visible(question)
}

test "any run or hint is worth asking about, though she has no point" {
  tab = open_on("A and B")
  match each("miss", "same", "several", "hint") {
    "miss" => run_pair(tab, "FF", "TF")
    "same" => run_pair(tab, "FF", "FF")
    "several" => run_pair(tab, "FF", "TT")
    else => tab.click("Hint")
  }

  // Turning to another condition clears the verdict, but the rule is still begun.
  tab.click("Work on B")
  tab.reload()
  tab.click("Climb")
  expect tab.is_visible(question) and tab.is_visible("0 points")
  tab.click("Leave it")
  expect tab.texts(css("[aria-current=step] b")) == ["Climb"]
}

test "the jump is made at once after moving a switch, choosing a condition or finishing" {
  tab = open_on("A and B")
  match each("switch", "condition", "finish") {
    "switch" => tab.click("A in case 2")
    "condition" => tab.click("Work on B")
    else => finish_round(tab)
  }

  tab.click("Climb")
  expect tab.texts(css("[aria-current=step] b")) == ["Climb"] and not tab.is_visible(question)
}

test "pressing the stage that she's in asks nothing, and changes nothing" {
  tab = open_on("A and B")
  run_pairs(tab, [("FF", "TF"), ("TF", "FF"), ("FF", "FT")])
  saved_text = save_in(tab)
  tab.click("Idle")
  expect not tab.is_visible(question) and save_in(tab) == saved_text
}

test "a tab that hasn't heard that she began the rule in another still asks" {
  other = open_on("A and B")
  other.click("Hint")
  begun = close_for_save(other)

  tab = open_on("A and B")
  miss_save(tab, begun)
  tab.click("Climb")
  expect tab.is_visible(question) and tab.is_visible("Rule 1 · Ignition")
}

test "agreeing to leave one rule doesn't leave another that she has since begun" {
  one = open_on("A and B")
  one.click("Hint")
  one.click("Climb")
  another = open_tab("/")
  for label in ["Taxi", "Leave it", "Hint"] { another.click(label) }
  one.click("Leave it")
  expect one.is_visible("Rule 2 · Anti-ice") and another.is_visible("Rule 2 · Anti-ice")
}
