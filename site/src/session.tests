import test_tabs { css, open_tab }
import ./page_helpers { open_on, run_pair }

with test_tabs

test "two tabs share one drill, and a pair run in both earns one point" {
  one = open_on("A and B")
  another = open_tab("/")
  one.click("Flip B in both cases")
  another.click("A in case 2")
  one.click("Run both cases")
  another.click("Run both cases")
  expect one.is_visible("1 point") and another.is_visible("1 point")
}

test "a double click neither skips the verdict nor scores twice" {
  tab = open_on("A or B")
  tab.click("A in case 2")
  tab.double_click("Run both cases")
  expect tab.is_visible("A matters by itself") and tab.is_visible("1 point")
}

test "the drill goes on when nothing can be saved" {
  tab = open_on("A and B")
  tab.set_storage_full(true)
  run_pair(tab, "FT", "TT")
  expect tab.is_visible("1 point")
}

fn questions_after_editing_save(new_rule: Str) -> List<Text> {
  tab = open_on("A and B")
  saved_text = tab.stored(:local, "drill") else panic("nothing was saved")
  tab.store(:local, "drill", saved_text.replace("A and B", new_rule))
  tab.reload()
  tab.texts(css(".question"))
}

test "a damaged save gives way to a new drill" {
  expect questions_after_editing_save("A and") == ["A", "B", "C"]
}

test "an edited save can't make the page ask the impossible" {
  expect questions_after_editing_save("A or (A and B)") == ["A"]
}

test "random use never breaks the page" {
  set_time_limit(5m)
  tab = open_tab("/")
  tab.click(each("Idle", "Handover", "Cruise"))
  tab.run_random_steps(80)
}
