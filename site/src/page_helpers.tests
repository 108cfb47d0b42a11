// Steps that the page tests share.
import json
import test_tabs { BrowserTab, css, open_blank_tab }
import ./logic/cases { conditions, initial, letter }
import ./logic/drill { Drill }
import ./logic/exercise { Exercise }
import ./logic/helpers { case_of, rule_of }
import ./logic/nesting { Nesting }
import ./logic/pairs { find_pair }
import ./logic/round { Round }
import ./logic/rule { Rule }

// Opens the page on a rule of the test's choosing, as if it had been saved.
pub fn open_on(text: Str, inherited: List<Text> = [], returning: Nesting? = none) -> BrowserTab {
  rule = rule_of(text)
  round = Round(rule, inherited.map(case => case_of(case)))
  var drill = Drill(7)
  drill.exercise = Exercise(:ignition, round, returning: returning)

  open_saved(json.encode(drill))
}

pub fn open_saved(saved_text: Str) -> BrowserTab {
  tab = open_blank_tab()
  tab.store(:local, "drill", saved_text)
  tab.visit("/")
  tab
}

// Moves the switches of case 1 or 2 until they read as `values`, such as "TFT".
pub fn set_case(tab: BrowserTab, number: Int, values: Str) {
  for condition, value in values.bytes {
    name = "{letter(condition)} in case {number}"
    if tab.is_checked(name) != (value == 'T') { tab.click(name) }
  }
}

pub fn run_pair(tab: BrowserTab, first: Str, second: Str) {
  set_case(tab, 1, first)
  set_case(tab, 2, second)
  tab.click("Run both cases")
}

// The rows of a table of cases, without spaces: its number, its switches, its outcome and its
// letters.
pub fn rows_of(tab: BrowserTab, container: Str) -> List<Text> {
  tab.texts(css("{container} tbody tr"))
    .map(row => row.replace(" ", ""))
    .filter(row => not row.is_empty())
}

// The rule as the page writes it, without the conditions' names.
pub fn rule_on(tab: BrowserTab) -> Rule {
  rule_of(tab.texts(css(".formula :is(.letter, .operator, .bracket)")).join(" "))
}

// Plays the round on the page without a miss, going only by what the page shows.
pub fn finish_round(tab: BrowserTab) {
  if tab.is_visible("Check my review") {
    tab.click(if tab.is_enabled("A has no pair") { "A has no pair" } else { "B has no pair" })
    tab.click("Check my review")
    tab.click("Fill the gaps")
  }

  rule = rule_on(tab)
  in_rule = conditions(Set.of(rule.inputs()).size)
  asked = tab.texts(css("button.question"))
  for condition in in_rule.filter(it => asked.has(letter(it))) {
    pair = find_pair(rule, in_rule.size, condition) else panic("the page asked the impossible")
    first = in_rule.map(it => initial(pair.first.is_on(it))).join("")
    second = in_rule.map(it => initial(pair.second.is_on(it))).join("")
    run_pair(tab, first, second)
  }
}
