import test_tabs { css, open_tab }
import ../page_helpers { finish_round, open_on, run_pair }

with test_tabs

test "the whole course can be played, and ends in a debrief" {
  set_time_limit(5m)
  tab = open_tab("/")
  tab.click("Hint")
  var asked = 0
  for stage in ["Idle", "Taxi", "Climb", "Handover", "Crosswind"] {
    for percent in [50, 100] {
      expect tab.texts(css("[aria-current=step] b")) == [stage]
      expect tab.is_visible("Check my review") == (stage == "Handover")
      expect not tab.is_visible("Course complete")
      finish_round(tab)
      asked += tab.count(css(".question.shown"))
      expect tab.attribute(css("[aria-current=step] .track span"), "style") == "width: {percent}%;"
      tab.click("Next rule")
    }
  }

  expect tab.is_visible("Course complete") and tab.is_visible("{asked} points")
  expect tab.has_text(css(".debrief"), "isolated {asked} conditions, {asked - 1} of them")
  expect tab.texts(css("[aria-current=step] b")) == ["Cruise"]
}

test "jumping to a stage asks first if that would abandon some work" {
  tab = open_on("A and B")
  run_pair(tab, "FT", "TT")
  tab.click("Handover")
  tab.click("Cancel")
  expect tab.is_visible("Rule 1 · Ignition")
  tab.click("Handover")
  tab.click("Leave it")
  expect tab.is_visible("Check my review") and tab.is_visible("1 point")
  tab.click("Taxi")
  expect tab.is_visible("Rule 3 · Compressor")
}
