// The example in README.md, under "Playing a rule".
import json
import test_tabs { css }
import ./logic/drill { Drill }
import ./page_helpers { finish_round, open_saved, rows_of, rule_on, run_pair }

data Example { rule: Text, miss: (Text, Text), verdict: Text, valid: (Text, Text) }

const examples: List<Example> = [
  Example {
    rule: "A and (B or C)",
    miss: ("FFF", "TFF"),
    verdict: "B and C masked A",
    valid: ("FTF", "TTF"),
  },
  Example {
    rule: "(A or B) and C",
    miss: ("FFF", "TFF"),
    verdict: "C masked A",
    valid: ("FFT", "TFT"),
  },
  Example {
    rule: "A or (B and C)",
    miss: ("FTT", "TTT"),
    verdict: "B and C masked A",
    valid: ("FFT", "TFT"),
  },
  Example {
    rule: "(A and B) or C",
    miss: ("FFF", "TFF"),
    verdict: "B masked A",
    valid: ("FTF", "TTF"),
  },
]

fn first_rule(seed: u32) -> Text { Drill(seed).exercise.round.rule.notation() }

test "a new drill starts on one of the example's four rules" (seed: u32) {
  expect examples.any(example => example.rule == first_rule(seed))
}

test "the example runs as shown, on each of them" with test_tabs {
  example = examples[each(0..4)]
  seed = List.filled_by(50, i => u32(i)).first_where(it => first_rule(it) == example.rule)
    else panic("no drill starts on that rule")
  tab = open_saved(json.encode(Drill(seed)))
  expect rule_on(tab).notation() == example.rule
  expect tab.is_visible("Show that A matters by itself")
  expect tab.texts(css(".knob")).join("") == "FFFFFF"

  run_pair(tab, example.miss.0, example.miss.1)
  expect tab.texts(css(".report strong")) == [example.verdict] and tab.count(css(".trap")) == 1
  expect tab.count(css(".shut")) == 1

  run_pair(tab, example.valid.0, example.valid.1)
  expect tab.is_visible("A matters by itself") and tab.is_visible("1 point")
  expect rows_of(tab, ".test-set") == ["1{example.valid.0}FA", "2{example.valid.1}TA"]

  tab.click("Next condition")
  expect tab.is_visible("Show that B matters by itself")
  finish_round(tab)
  tab.click("Next rule")
  expect tab.is_visible("Built around your miss")
}
