// Undo, and how it gets on with other tabs.
import test_tabs { css, open_tab }
import ./steps { add_jar, choose_for_library, correct, open_empty_library }

with test_tabs

test "Undo goes back 50 steps" {
  set_time_limit(120s)
  tab = open_empty_library()
  add_jar(tab, "Bean", "Borlotti", "1970", "400")
  for year in 1971..=2021 { correct(tab, 1, [("Harvest year", "{year}")]) }
  for _ in 0..50 { tab.click("Undo") }
  expect tab.texts(css("#provenance")) == ["Bean · jar 1 · harvested 1971"]
  expect tab.is_disabled("Undo")
}

test "Undo can't erase what another tab has saved" {
  first = open_empty_library()
  expect first.is_enabled("Undo")
  add_jar(open_tab("/"), "Pea", "Alderman", "2025", "90")
  expect first.texts(css(".shelf strong")) == ["Alderman"] and first.is_disabled("Undo")
}

test "Undo leaves alone a save that it hadn't yet heard of" {
  other = open_tab("/", browser: "phone")
  add_jar(other, "Pea", "Alderman", "2025", "90")
  tab = open_empty_library()
  tab.store(:local, "seed-jars", other.stored(:local, "seed-jars"), is_heard: false)
  tab.click("Undo")
  expect tab.count(css(".shelf li")) == 17
}

test "undoing an emptied shelf brings back a save that the tab hadn't yet heard of" {
  other = open_tab("/", browser: "phone")
  add_jar(other, "Pea", "Alderman", "2025", "90")
  tab = open_tab("/#shelf")
  tab.store(:local, "seed-jars", other.stored(:local, "seed-jars"), is_heard: false)
  choose_for_library(tab, "Start an empty library")
  tab.click("Empty the shelf")
  tab.click("Undo")
  expect tab.count(css(".shelf li")) == 17
}
