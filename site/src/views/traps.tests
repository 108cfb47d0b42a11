import test_tabs { css }
import ../logic/rule { Rule }
import ../page_helpers { finish_round, open_on, rule_on, run_pair, run_pairs }

with test_tabs

test "a nesting that fools her is listed, returns in two new rules, and is then cleared" {
  set_time_limit(2m)
  tab = open_on("(A or B) and not C")
  run_pair(tab, "FFT", "TFT")
  tab.click("Run both cases")
  nesting = "Inside an “and”, a negated condition masks an “or”."
  expect tab.name_of(css(".trap .pattern")) == nesting
  expect tab.texts(css(".trap .pattern")) == ["( or ) and not"]
  expect tab.texts(css(".trap .masker")) == ["not"]
  expect tab.texts(css(".key > span")) == ["the side you tested", "the side that masked it"]
  expect tab.texts(css(".key .masker")) == ["the side that masked it"]

  for passes in 0..2 {
    finish_round(tab)
    expect tab.texts(css(".trap small")) == ["1 miss · {passes} of 2 clean passes"]
    tab.click("Next rule")
    expect tab.name_of(css(".returning .pattern")) == nesting
      and tab.is_visible(css(".returning .key"))
  }

  finish_round(tab)
  tab.click("Next rule")
  expect tab.is_visible("1 cleared") and tab.count(css(".returning")) == 0
}

test "identical cases, or ones that differ in two conditions, take no pass away" {
  set_time_limit(2m)
  tab = open_on("(A or B) and C")
  run_pair(tab, "TFT", "TTT")
  for _ in 0..2 {
    finish_round(tab)
    tab.click("Next rule")
  }

  expect tab.texts(css(".trap small")) == ["1 miss · 1 of 2 clean passes"]
  for (second, verdict) in [("FFF", "The two cases are the same"), ("TTF", "A and B differ")] {
    run_pair(tab, "FFF", second)
    expect tab.is_visible(verdict)
    expect tab.texts(css(".trap small")) == ["1 miss · 1 of 2 clean passes"]
  }
}

test "a miss on a condition that's been shown takes no pass away" {
  tab = open_on("(A and B) or C")
  run_pair(tab, "FFF", "TFF")
  finish_round(tab)
  tab.click("Next rule")
  expect rule_on(tab).notation() == "A or (B and C)"
  for (first, second, verdict) in [
    ("FFT", "FTT", "B matters by itself"),
    ("FFF", "FTF", "C masked B"),
  ] {
    run_pair(tab, first, second)
    expect tab.is_visible(verdict)
    expect tab.texts(css(".trap small")) == ["1 miss · 1 of 2 clean passes"]
  }
}

test "a nesting comes back in a larger rule once the small ones are used up, even after a reload" {
  set_time_limit(2m)
  tab = open_on("(A and B) or C")
  run_pair(tab, "FFF", "TFF")
  expect tab.is_visible("B masked A")
  var seen: List<Rule> = [rule_on(tab)]
  for _ in 0..2 {
    finish_round(tab)
    tab.click("Next rule")
    seen.push(rule_on(tab))
  }

  tab.reload()
  tab.click("Idle")
  expect tab.is_visible("Rule 4 · Thrust reverser")
  expect tab.name_of(css(".returning .pattern"))
    == "Inside an “and”, a condition masks a condition."
  expect not seen.has(rule_on(tab))
  expect rule_on(tab).condition_count() == 4
}

test "of two masks, the one that stopped the change is noted" {
  tab = open_on("not (A or B) and C")
  run_pair(tab, "FTF", "TTF")
  expect tab.name_of(css(".trap .pattern"))
    == "Inside a negated “or”, a condition masks a condition."
  expect tab.texts(css(".trap .pattern")) == ["not ( or )"]
}

test "a miss counts again with its cases swapped, and so does another at the same nesting" {
  tab = open_on("A and B")
  run_pairs(tab, [("FF", "TF"), ("TF", "FF")])
  expect tab.texts(css(".trap small")) == ["2 misses · 0 of 2 clean passes"]
  run_pair(tab, "FF", "FT")
  expect tab.texts(css(".trap small")) == ["3 misses · 0 of 2 clean passes"]
}
