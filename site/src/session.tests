import json
import test_tabs { BrowserTab, css, open_tab }
import ./logic/drill { Drill }
import ./logic/exercise { Exercise }
import ./logic/helpers { rule_of }
import ./logic/pairs { valid_pairs }
import ./logic/round { Round }
import ./page_helpers {
  close_for_save, edit_save, erase_progress, finish_round, miss_save, open_on, rows_of, rule_on,
  run_pair, save_in,
}

with test_tabs

test "two tabs share one drill, and a pair run in both earns one point" {
  one = open_on("A and B")
  another = open_tab("/")
  one.click("Flip B in both cases")
  another.click("A in case 2")
  one.click("Run both cases")
  another.click("Run both cases")
  expect one.is_visible("1 point") and another.is_visible("1 point")
}

test "a double click neither skips the verdict nor scores twice" {
  tab = open_on("A or B")
  tab.click("A in case 2")
  tab.double_click("Run both cases")
  expect tab.is_visible("A matters by itself") and tab.is_visible("1 point")
}

test "the drill goes on when nothing can be saved" {
  tab = open_on("A and B")
  tab.set_storage_full(true)
  run_pair(tab, "FT", "TT")
  expect tab.is_visible("1 point")
  finish_round(tab)
  tab.click("Next rule")
  finish_round(tab)
  expect tab.is_visible("5 points")
}

fn open_after_editing_save(new_rule: Str) -> BrowserTab {
  tab = open_on("A and B")
  edit_save(tab, "A and B", new_rule)
  tab
}

fn questions_after_editing_save(new_rule: Str) -> List<Text> {
  open_after_editing_save(new_rule).texts(css(".question"))
}

test "a damaged save gives way to a new drill" {
  expect questions_after_editing_save("A and") == ["A", "B", "C"]
}

const unreadable = "Your saved progress couldn't be read, so this is a new drill."

fn open_unreadable() -> BrowserTab {
  tab = open_on("A and B")
  run_pair(tab, "FT", "TT")
  tab.store(:local, "drill", "oops")
  tab.reload()
  tab
}

test "she's told that a save can't be read, until her first move" {
  tab = open_unreadable()
  expect tab.is_visible(unreadable) and tab.is_visible("0 points")
  expect tab.has_text(css("hgroup .eyebrow"), "Rule 1 ·")
  tab.click(each("A in case 2", "Run both cases", "Hint", "Work on B", "Climb"))
  expect not tab.is_visible(unreadable)
  tab.reload()
  expect not tab.is_visible(unreadable)
}

test "the message goes even if her first move changes nothing, or can't be saved" {
  tab = open_unreadable()
  tab.set_storage_full(true)
  tab.click(each("Work on A", "A in case 2"))
  expect not tab.is_visible(unreadable)
}

test "a first visit and starting over don't show that message" {
  expect not open_tab("/", browser: "new").is_visible(unreadable)
  tab = open_unreadable()
  tab.set_storage_full(each(false, true))
  erase_progress(tab)
  expect not tab.is_visible(unreadable)
}

test "the message goes once she has made a move in another tab" {
  tab = open_unreadable()
  open_tab("/").click("A in case 2")
  expect tab.is_checked("A in case 2") and not tab.is_visible(unreadable)
}

test "a save that's spoiled while the page is open costs her nothing, so there's no message" {
  tab = open_on("A and B")
  run_pair(tab, "FT", "TT")
  tab.store(:local, "drill", "oops", is_heard: each(true, false))
  expect not tab.is_visible(unreadable)
  tab.click("B in case 2")
  tab.reload()
  expect tab.is_visible("1 point") and not tab.is_visible(unreadable)
}

test "an edited save can't make the page ask the impossible" {
  expect questions_after_editing_save("A or (A and B)") == ["A"]
}

// In these, A has no pair, nothing has one, a condition is added, and one is taken away.
test "a save whose rule no longer fits its bench gives way to a new drill, which can be finished" {
  edited = each("B or (A and B)", "A and not A and B", "A or B or C", "not A")
  tab = open_after_editing_save(edited)
  expect rule_on(tab).notation() != edited and tab.count(css(".impossible")) == 0
  finish_round(tab)
  expect tab.is_visible("3 points")
}

test "a tab that's out of date can't move a switch that the new rule hasn't got" {
  newer = save_in(open_on("A or B"))
  tab = open_on("A and B and C")
  miss_save(tab, newer)
  tab.click("C in case 2")
  run_pair(tab, "FF", "TF")
  expect tab.texts(css(".report strong")) == ["A matters by itself"]
}

test "a tab that's out of date can't copy a row of the old rule into the new rule's set" {
  newer = open_on("A and B")
  run_pair(newer, "FT", "TT")
  saved_text = save_in(newer)
  tab = open_on("A and B and C")
  run_pair(tab, "FTT", "TTT")
  miss_save(tab, saved_text)
  tab.click("Start from row 2")
  run_pair(tab, "TT", "TF")
  expect rows_of(tab, ".test-set") == ["1FTFA", "2TTTAB", "3TFFB"]
}

test "a tab that's out of date can't spend a first try on a rule that she hasn't seen" {
  newer = save_in(open_on("A or B"))
  tab = open_on("A and B and C")
  miss_save(tab, newer)
  tab.click("Run both cases")
  run_pair(tab, "FF", "TF")
  expect tab.is_visible("1 at the first try")
}

// These play a handover of either rule below from start to end, and use each kind of control.
const handover_steps: List<Text> = [
  "A has no pair", "Check my review", "Fill the gaps", "Start from row 1", "Work on B", "Hint",
  "B in case 2", "Run both cases", "Next condition", "Flip B in both cases", "A in case 1",
  "Run both cases", "Next rule", "Climb",
]

fn open_after(step_count: Int, rule: Str, inherited: List<Text>) -> BrowserTab {
  tab = open_on(rule, inherited: inherited)
  for label in handover_steps[..step_count] { tab.click(label) }
  tab
}

test "whatever is pressed on a rule that has been replaced, it only brings the tab up to date" {
  set_time_limit(2m)
  done = each(0..handover_steps.size)
  other = open_after(min(done, 12), "A or B", ["FF"])
  newer = close_for_save(other)

  tab = open_after(done, "A and B", ["TT"])
  miss_save(tab, newer)
  tab.click(handover_steps[done])
  expect save_in(tab) == newer and rule_on(tab).notation() == "A or B"
}

// The ways that a rule can differ from the one that `open_on("A and B")` deals. After starting
// over, it has the same number, and may even read the same.
type Replacement = next_number | new_drill | new_text

fn save_after(replacement: Replacement, is_finished: Bool) -> Text {
  var later = Drill(if replacement is :new_drill { 8 } else { 7 })
  if replacement is :next_number { later.start_round(:idle) }
  var dealt = Round(rule_of(if replacement is :new_text { "A or B" } else { "A and B" }), [])
  if is_finished {
    for condition in 0..2 { _ = dealt.submit(valid_pairs(dealt.rule, 2, condition)[0]) }
  }

  later.exercise = Exercise(:ignition, dealt)
  json.encode(later)
}

test "however a rule is replaced, the truth table waits until she asks for it in the new one" {
  tab = open_on("A and B")
  finish_round(tab)
  tab.click("See every valid pair")
  expect tab.is_visible(css("dialog"))

  // A tab that was asleep may hear of the new rule only once it's finished.
  tab.store(:local, "drill", save_after(each(Replacement.all), each(false, true)))
  finish_round(tab)
  expect not tab.is_visible(css("dialog"))
  tab.click("See every valid pair")
  expect tab.texts(css("dialog h2")) == [rule_on(tab).notation()]
}

test "the truth table doesn't come back if its own rule is wiped and finished again" {
  tab = open_on("A and B")
  untouched = save_in(tab)
  finish_round(tab)
  tab.click("See every valid pair")
  tab.store(:local, "drill", untouched)
  finish_round(tab)
  expect tab.is_visible("2 points") and not tab.is_visible(css("dialog"))
}

test "however a rule is replaced, the new one takes the focus" {
  tab = open_on("A and B")
  tab.click("A in case 2")
  tab.store(:local, "drill", save_after(each(Replacement.all), false))
  expect tab.is_focused(css(`[aria-label="The rule"]`))
}

test "however a rule is replaced, a move that was meant for the old one isn't made in it" {
  tab = open_on("A and B")
  newer = save_after(each(Replacement.all), false)
  miss_save(tab, newer)
  tab.click("Hint")
  expect save_in(tab) == newer
}

test "random use never breaks the page" {
  set_time_limit(5m)
  tab = open_tab("/")
  tab.click(each("Idle", "Handover", "Cruise"))
  tab.run_random_steps(80)
}
