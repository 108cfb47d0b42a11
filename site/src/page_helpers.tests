// Steps that the page tests share.
import json
import test_tabs { BrowserTab, css, open_blank_tab }
import ./logic/cases { conditions, initial, letter }
import ./logic/drill { Drill }
import ./logic/exercise { Exercise }
import ./logic/helpers { case_of, rule_of }
import ./logic/nesting { Nesting }
import ./logic/pairs { find_pair }
import ./logic/round { Round }
import ./logic/rule { Rule }

// Opens the page on a rule of the test's choosing, as if it had been saved.
pub fn open_on(text: Str, inherited: List<Text> = [], returning: Nesting? = none) -> BrowserTab {
  rule = rule_of(text)
  round = Round(rule, inherited.map(case => case_of(case)))
  var drill = Drill(7)
  drill.exercise = Exercise(:ignition, round, returning: returning)

  open_saved(json.encode(drill))
}

pub fn open_saved(saved_text: Str) -> BrowserTab {
  tab = open_blank_tab()
  tab.store(:local, "drill", saved_text)
  tab.visit("/")
  tab
}

pub fn save_in(tab: BrowserTab) -> Text {
  tab.stored(:local, "drill") else panic("nothing was saved")
}

// The save that a tab leaves behind, which a later tab can be made to miss.
pub fn close_for_save(tab: BrowserTab) -> Text {
  saved_text = save_in(tab)
  tab.close()
  saved_text
}

// Puts the tab out of date, as if another had written this save and it hadn't heard.
pub fn miss_save(tab: BrowserTab, newer: Str) { tab.store(:local, "drill", newer, is_heard: false) }

// Changes some of the save's text, as if by hand, and opens the page on it again.
pub fn edit_save(tab: BrowserTab, from: Str, to: Str) {
  saved_text = save_in(tab)
  expect saved_text.contains(from)
  tab.store(:local, "drill", saved_text.replace(from, to))
  tab.reload()
}

// Moves the switches of case 1 or 2 until they read as `values`, such as "TFT".
pub fn set_case(tab: BrowserTab, number: Int, values: Str) {
  for condition, value in values.bytes {
    name = "{letter(condition)} in case {number}"
    if tab.is_checked(name) != (value == 'T') { tab.click(name) }
  }
}

pub fn run_pair(tab: BrowserTab, first: Str, second: Str) {
  set_case(tab, 1, first)
  set_case(tab, 2, second)
  tab.click("Run both cases")
}

pub fn run_pairs(tab: BrowserTab, pairs: [(Str, Str)]) {
  for (first, second) in pairs { run_pair(tab, first, second) }
}

// Starts over, by way of the help.
pub fn erase_progress(tab: BrowserTab) {
  for label in ["How it works", "Start over", "Erase my progress"] { tab.click(label) }
}

// The rows of a table of cases, without spaces: its number, its switches, its outcome and its
// letters.
pub fn rows_of(tab: BrowserTab, container: Str) -> List<Text> {
  tab.texts(css("{container} tbody tr"))
    .map(row => row.replace(" ", ""))
    .filter(row => not row.is_empty())
}

// The rule as the page writes it, without the conditions' names.
pub fn rule_on(tab: BrowserTab) -> Rule {
  rule_of(tab.texts(css(".formula :is(.letter, .operator, .bracket)")).join(" "))
}

// Plays the round on the page without a miss, going only by what the page shows.
pub fn finish_round(tab: BrowserTab) {
  if tab.is_visible("Check my review") {
    tab.click(if tab.is_enabled("A has no pair") { "A has no pair" } else { "B has no pair" })
    tab.click("Check my review")
    tab.click("Fill the gaps")
  }

  rule = rule_on(tab)
  in_rule = conditions(Set.of(rule.inputs()).size)
  asked = tab.texts(css("button.question"))
  for condition in in_rule.filter(it => asked.has(letter(it))) {
    pair = find_pair(rule, in_rule.size, condition) else panic("the page asked the impossible")
    first = in_rule.map(it => initial(pair.first.is_on(it))).join("")
    second = in_rule.map(it => initial(pair.second.is_on(it))).join("")
    run_pair(tab, first, second)
  }
}
