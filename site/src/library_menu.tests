import test_tabs { BrowserTab, css, open_blank_tab, open_tab, role }
import ./steps {
  add_jar, backup_of, choose_for_jar, choose_for_library, offer, open_empty_library, problems,
}

with test_tabs

test "a backup brings the whole library to another browser, and restoring can be undone" {
  first = open_tab("/")
  add_jar(first, "Pea", "Alderman", "2025", "90")
  text = backup_of(first)

  second = open_tab("/#shelf", browser: "phone")
  offer(second, text)
  expect second.is_visible("This backup has 17 jars.")
  second.click("Restore")
  expect second.count(css(".shelf li")) == 17 and backup_of(second) == text
  second.click("Undo")
  expect second.count(css(".shelf li")) == 16
}

test "a file that isn't a backup, or whose jar is overdrawn, changes nothing" {
  tab = open_tab("/#shelf")
  good = backup_of(tab)
  offer(tab, each("", "[1, 2]", good.replace(`"first_count":600`, `"first_count":6`)))
  expect problems(tab) == ["That isn't a backup from this page, or it's damaged."]
  tab.click("Restore")
  expect problems(tab) == ["Choose a backup first."] and tab.count(css(".shelf li")) == 16
}

test "emptying the library asks first" {
  tab = open_tab("/#shelf")
  choose_for_library(tab, "Start an empty library")
  tab.click("Cancel")
  expect tab.count(css(".shelf li")) == 16
}

test "a saved library that can't be read is reported, and isn't thrown away" {
  tab = open_tab("/")
  tab.store(:local, "seed-jars", "damaged")
  tab.reload()
  expect tab.has_text(css("main [role=alert]"), "can't be read")
  add_jar(tab, "Pea", "Alderman", "2025", "90")
  expect tab.stored(:local, "seed-jars.unread") == "damaged"
}

test "a change that can't be saved is reported" {
  tab = open_empty_library()
  tab.set_storage_full(true)
  add_jar(tab, "Pea", "Alderman", "2025", "90")
  expect tab.has_text(css("#notices"), "save")
}

// Jar 2 is the sample's one jar of 2019, and its log begins in 2021.
test "a backup with a year that can't be right opens with a warning, until that's corrected" {
  tab = open_tab("/")
  offer(tab, backup_of(tab).replace(`"harvest_year":2019`, `"harvest_year":2026`))
  tab.click("Restore")
  expect tab.texts(css("#misdated a")) == ["Jar 2"]
  tab.click("Jar 2")
  choose_for_jar(tab, "Correct the label")
  tab.type("Harvest year", "2019")
  tab.click("Save")
  expect tab.count(css("#misdated")) == 0
}
