// Trimming in two tabs, one of which may be out of date.
import test_tabs { BrowserTab, css, open_tab }
import ../../page_helpers { close_for_save, miss_save, open_saved, rows_of, run_pair, save_in }
import ./trimming_helpers { drop_messages, row_numbers, six_rows, use_only_for_a }

with test_tabs

// A tab that still shows six rows, though another has taken these steps.
fn out_of_date_after(steps: [Text]) -> BrowserTab {
  other = six_rows()
  older = save_in(other)
  for label in steps { other.click(label) }
  newer = close_for_save(other)

  tab = open_saved(older)
  miss_save(tab, newer)
  expect rows_of(tab, ".test-set").size == 6
  tab
}

test "tabs share the trimming" {
  one = six_rows()
  another = open_tab("/")
  one.click("Drop row 1")
  another.click("Drop row 2")
  expect rows_of(one, ".test-set") == ["3TFFFBC", "4TTFTAB", "5TFTTC", "6FTFFA"]
  expect one.is_visible("1 lean set") and another.is_visible("1 lean set")
}

test "tabs share a swap and its message" {
  one = six_rows()
  another = open_tab("/")
  another.click(use_only_for_a)
  expect drop_messages(one) == ["Dropped rows 1 and 2."] and row_numbers(one) == "3 4 5 6"
  expect one.count(css(".swap")) == 0
}

test "two tabs can't drop both of a condition's pairs" {
  tab = out_of_date_after(["Drop row 1"])
  tab.click("Drop row 6")
  expect tab.is_visible("Row 6 is needed for A.")
  expect rows_of(tab, ".test-set") == ["2TTTT", "3TFFFBC", "4TTFTAB", "5TFTTC", "6FTFFA"]
}

test "dropping a row that another tab has dropped takes no other row" {
  tab = out_of_date_after(["Drop row 6", "Run both cases"])
  tab.click("Drop row 6")
  expect rows_of(tab, ".test-set").last() == "7FTFFA" and tab.count(css(".refusal")) == 0
}

test "a tab that's out of date shows no advice for a set that another has made lean" {
  tab = out_of_date_after(["Drop row 1", "Drop row 2"])
  expect tab.is_visible("If you look, this rule won’t count as a lean set.")
  tab.click("Show a smallest set")
  expect tab.is_visible("1 lean set")
  run_pair(tab, "FTT", "TTT")
  expect tab.count(css(".advice")) == 0
}

test "a swap that another tab has taken off offer only brings the tab up to date" {
  (steps, rows, message, offers) = each(
    ("C in case 1", "1 2 3 4 5 6", "", 0),
    ("Drop row 6", "1 2 3 4 5", "", 0),
    ("Drop row 3, C in case 1", "1 2 3 4 5 6", "Row 3 is needed for B and C.", 0),
    ("Use only this pair for A", "3 4 5 6", "Dropped rows 1 and 2.", 0),
    // Here A's old pair is on offer instead.
    ("Flip C in both cases, Run both cases", "1 2 3 4 5 6", "", 1),
  )

  tab = out_of_date_after(steps.split_text(", ").list().map(step => Text(step)))
  saved_text = save_in(tab)
  tab.click(use_only_for_a)
  expect row_numbers(tab) == rows and drop_messages(tab).join("") == message
  expect tab.count(css(".swap")) == offers and save_in(tab) == saved_text
}

test "a pair is still on offer if another tab has run it the other way round" {
  tab = out_of_date_after(["Flip A in both cases", "Run both cases"])
  tab.click(use_only_for_a)
  expect drop_messages(tab) == ["Dropped rows 1 and 2."] and row_numbers(tab) == "3 4 5 6"
}
