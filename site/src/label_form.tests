import test_tabs { BrowserTab, css, open_tab, role }
import ./steps {
  add_jar, choose_for_jar, correct, figure, open_empty_library, problems, remove_jar,
}

with test_tabs

test "a new jar opens on its own page, and is still there after a reload" {
  tab = open_empty_library()
  expect not tab.is_visible("Start your own") and tab.count(css(".shelf li")) == 0
  add_jar(tab, "Bean", "  Borlotti ", "2022", "400")
  tab.reload()
  expect tab.texts(css("h1")) == ["Borlotti"]
  expect tab.texts(css("#provenance")) == ["Bean · jar 1 · harvested 2022"]

  // At four and a half of a bean's five years, a tenth of its log-odds of 2.66 is left.
  expect figure(tab, "rate")[0] == "57%" and figure(tab, "count")[0] == "400"
}

test "a half-filled form says what's missing, and keeps what was typed" {
  tab = open_tab("/#shelf")
  tab.click("Add a jar")
  for (field, entry, problem) in [
    ("Grown by", "Ada", "Choose a crop."),
    ("Crop", "Pea", "Give the variety's name."),
    ("Variety", "Alderman", desk.count_needed),
    ("Starting seeds", "0", desk.count_needed),
    ("Harvest year", "26", desk.year_needed),
    ("Starting seeds", "90", desk.year_needed),
    ("Harvest year", "2028", "That's still in the future."),
  ] {
    tab.type(field, entry)
    tab.click("Shelve it")
    expect problems(tab) == [problem]
  }

  expect tab.value("Grown by") == "Ada" and tab.count(css(".shelf li")) == 16
  tab.click("Cancel")
  tab.click("Add a jar")
  expect tab.value("Variety") == "" and problems(tab).is_empty()
}

test "the crop's own varieties are offered" {
  tab = open_tab("/#shelf")
  tab.click("Add a jar")
  tab.type("Crop", "Tomato")
  tab.type("Variety", "black")
  expect tab.texts(css("[role=listbox] [role=option]")) == ["Black Krim"]
  tab.click(role(:option, "Black Krim"))
  expect tab.value("Variety") == "Black Krim"
}

test "fresh seed rescues its variety, even if a phone curls the name's apostrophe" {
  tab = open_tab("/")
  add_jar(tab, "Tomato", "Aunt Ruby’s Green", "2026", "900")
  tab.click("This season")
  expect tab.texts(css("#regrow h3")) == ["Glass Gem", "Hollow Crown", "Fish"]
}

test "a label can be corrected, but not below what the log has used" {
  tab = open_tab("/#jar-4")
  correct(tab, 4, [("Starting seeds", "59")])
  expect problems(tab) == ["The log shows 60 seeds taken out, so it held at least that."]
  tab.type("Starting seeds", "200")
  tab.click("Save")
  expect figure(tab, "count")[0] == "140"
  expect tab.texts(css("#provenance")) == ["Squash · jar 4 · harvested 2022 by Priya"]
}

test "a correction says so if the name keeps the shelf's spelling" {
  tab = open_empty_library()
  for year in ["2024", "2025"] { add_jar(tab, "Pea", "alderman", year, "90") }
  correct(tab, 2, [("Variety", "Alderman")])
  expect tab.texts(css("h1")) == ["alderman"] and not tab.is_visible("The label is corrected.")
  expect tab.is_visible("Saved, but spelled “alderman” like the variety's other jars.")
}

// The sample has two jars of Trail of Tears, and one of Mayflower.
test "a label is called corrected just when it now reads as it was typed" {
  set_time_limit(120s)
  tab = open_tab("/")
  name = each("Trail Of Tears", "Trail of Tears", "MAYFLOWER", "Borlotti")
  correct(tab, each(1, 6), [("Variety", name)])
  expect tab.is_visible("The label is corrected.") == (tab.texts(css("h1")) == [name])
}

// Jar 16 was grown from jar 1's seed of 2020, and came back on the last day of 2026.
test "a correction can't date returned seed before its parent, or after it came back" {
  (year, problem) = each(
    ("2010", "It can't be older than the 2020 seed that it was grown from."),
    ("2027", "It came back on Dec 31, 2026, before that harvest."),
  )

  tab = open_tab("/#jar-16")
  correct(tab, 16, [("Harvest year", year)])
  expect problems(tab) == [problem]
  tab.reload()
  expect tab.texts(css("#provenance"))
    == ["Bean · jar 16 · harvested 2026 by Marisol · grown from jar 1"]
}

test "a correction can't date a jar after the seed that was grown from it" {
  tab = open_empty_library()
  add_jar(tab, "Bean", "Borlotti", "2022", "400")
  tab.click("Seed returned")
  tab.type("Seeds returned", "600")
  tab.type("Harvest year", "2024")
  tab.click("Shelve it")
  correct(tab, 1, [("Harvest year", "2025")])
  expect problems(tab) == ["It can't be newer than jar 2's 2024 seed, which was grown from it."]
  tab.type("Harvest year", "2024")
  tab.click("Save")
  expect tab.texts(css("#provenance")) == ["Bean · jar 1 · harvested 2024"]
}

test "returned beans can't be corrected to another variety that's on the shelf" {
  set_time_limit(120s)
  (crop, name) = each(("Corn", "Glass Gem"), ("Corn", "glass gem"), ("Bean", "Mayflower"))
  tab = open_tab("/#jar-16")
  correct(tab, 16, [("Crop", crop), ("Variety", name)])
  expect problems(tab) == [
    "It was grown from jar 1, Trail of Tears bean, so it can't join another variety on the shelf. If it has crossed, give it a new name.",
  ]
  tab.reload()
  expect tab.texts(css("h1")) == ["Trail of Tears"]
  tab.click("This season")
  expect tab.texts(css("#regrow h3")).has("Glass Gem")
}

test "returned seed that has crossed can take a new name, and go back to its parent's" {
  tab = open_tab("/#jar-16")
  for name in ["Marisol's Cross", "Trail of Tears"] {
    correct(tab, 16, [("Variety", name)])
    expect tab.texts(css("h1")) == [name]
  }
}

test "returned seed can keep its name or follow its parent's, and is free once that's removed" {
  set_time_limit(120s)
  tab = open_tab("/#jar-1")
  correct(tab, 1, [("Variety", "Cherokee Trail of Tears")])
  correct(tab, 16, [("Grown by", "Ada")])
  expect tab.texts(css("h1")) == ["Trail of Tears"] and tab.has_text(css("#provenance"), "by Ada")
  correct(tab, 16, [("Variety", "Cherokee Trail of Tears")])
  expect tab.texts(css("h1")) == ["Cherokee Trail of Tears"]

  remove_jar(tab, 1)
  correct(tab, 16, [("Variety", "Mayflower")])
  expect tab.texts(css("h1")) == ["Mayflower"]
}

test "a correction is checked against seed that another tab has just taken back" {
  (tab, other) = (open_tab("/#jar-6"), open_tab("/#jar-6"))
  choose_for_jar(tab, "Correct the label")
  tab.type("Harvest year", "2025")
  other.click("Seed returned")
  other.type("Seeds returned", "600")
  other.type("Harvest year", "2024")
  other.click("Shelve it")
  tab.click("Save")
  expect problems(tab) == ["It can't be newer than jar 17's 2024 seed, which was grown from it."]
}

test "a form that was left open doesn't put back a count that another tab has corrected" {
  (tab, other) = (open_tab("/#jar-4"), open_tab("/#jar-4"))
  choose_for_jar(tab, "Correct the label")
  tab.type("Grown by", "Ada")
  correct(other, 4, [("Starting seeds", "100")])
  tab.click("Save")
  expect figure(other, "count")[0] == "40"
  expect problems(tab) == ["That label has been changed in another tab. Cancel, and look again."]
}

test "whichever part of a label another tab corrects, an open form leaves its save alone" {
  set_time_limit(120s)
  (field, entry) = each(
    ("Crop", "Melon"),
    ("Variety", "Seminole"),
    ("Harvest year", "2021"),
    ("Starting seeds", "100"),
    ("Grown by", "Bo"),
  )

  (tab, other) = (open_tab("/#jar-4"), open_tab("/#jar-4", browser: "phone"))
  for each_tab in [tab, other] { choose_for_jar(each_tab, "Correct the label") }
  other.type(field, entry)
  other.click("Save")
  saved = other.stored(:local, "seed-jars")
  tab.store(:local, "seed-jars", saved, is_heard: each(true, false))
  tab.click("Save")
  expect tab.stored(:local, "seed-jars") == saved
}
