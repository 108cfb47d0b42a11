import test_tabs { css }
import ../page_helpers { open_on, run_pair }

with test_tabs

test "the diagram gives nothing away before a run" {
  tab = open_on("(A or B) and not C")
  expect tab.texts(css(".block")) == ["A", "B", "or", "C", "not", "and"]
  expect tab.texts(css(".lamp")) == ["1 ?", "2 ?"]
  expect tab.count(css(".wire text")) == 0 and tab.count(css(".wire-route")) == 3
}

test "a masked change stops at the gate that's held" {
  tab = open_on("(A or B) and not C")
  run_pair(tab, "FFT", "TFT")
  expect tab.texts(css(".wire")) == ["F→T", "F", "F→T", "T", "F", "F"]
  expect tab.texts(css(".shut")) == ["and"] and tab.texts(css(".wire-holding")) == ["F"]
  expect tab.texts(css(".block.culprit")) == ["C"] and tab.count(css(".wire-changed")) == 2
  expect tab.texts(css(".lamp")) == ["1 false", "2 false"]
}

test "a change that gets through lights one lamp, until a switch moves" {
  tab = open_on("(A or B) and not C")
  run_pair(tab, "TFF", "TFT")
  expect tab.texts(css(".wire-arrived")) == ["F→T", "T→F", "T→F"]
  expect tab.texts(css(".lamp")) == ["1 true", "2 false"] and tab.texts(css(".lit")) == ["1 true"]
  tab.click("B in case 1")
  expect tab.texts(css(".lamp")) == ["1 ?", "2 ?"]
}
