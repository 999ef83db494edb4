// Steps and questions that the page tests share.
import test_tabs { BrowserTab, css, open_tab, role, wait }

// The lines of one of the figures on a jar's page.
pub fn figure(tab: BrowserTab, id: Str) -> List<Text> { tab.texts(css("#{id} dd")) }

pub fn problems(tab: BrowserTab) -> List<Text> { tab.texts(css("dialog [role=alert]")) }

pub fn open_empty_library() -> BrowserTab {
  tab = open_tab("/")
  tab.click("Start your own")
  tab.click("Empty the shelf")
  tab
}

// Closes the tab, and opens another after some days.
pub fn later(tab: BrowserTab, days: Int) -> BrowserTab {
  tab.close()
  wait(24h * days)
  open_tab("/")
}

pub fn add_jar(tab: BrowserTab, crop: Str, name: Str, year: Str, seeds: Str) {
  tab.visit("/#shelf")
  tab.click("Add a jar")
  tab.type("Crop", crop)
  tab.type("Variety", name)
  tab.type("Harvest year", year)
  tab.type("Starting seeds", seeds)
  tab.click("Shelve it")
}

pub fn choose_for_jar(tab: BrowserTab, item: Str) {
  tab.click("More for this jar")
  tab.click(role(:menuitem, item))
}

// Corrects a jar's label. Each change is a field's name, and what to type in it.
pub fn correct(tab: BrowserTab, number: Int, changes: [(Str, Str)]) {
  tab.visit("/#jar-{number}")
  choose_for_jar(tab, "Correct the label")
  for (field, entry) in changes { tab.type(field, entry) }
  tab.click("Save")
}

pub fn remove_jar(tab: BrowserTab, number: Int) {
  tab.visit("/#jar-{number}")
  choose_for_jar(tab, "Remove the jar")
  tab.click("Remove")
}

pub fn discard(tab: BrowserTab, number: Int, seeds: Str) {
  tab.visit("/#jar-{number}")
  choose_for_jar(tab, "Throw seed away")
  tab.type("Seeds", seeds)
  tab.click("Take them out")
}

pub fn choose_for_library(tab: BrowserTab, item: Str) {
  tab.click("Library")
  tab.click(role(:menuitem, item))
}

pub fn backup_of(tab: BrowserTab) -> Text {
  choose_for_library(tab, "Download a backup")
  (tab.downloads().last() else panic("nothing was downloaded")).text()
}

pub fn offer(tab: BrowserTab, text: Str) {
  choose_for_library(tab, "Restore a backup")
  tab.add_file("backup.json", "application/json", text.bytes)
  tab.drop_files(css("dialog .drop-zone"), ["backup.json"])
}

// One column of a table, counting from 1.
pub fn column(tab: BrowserTab, within: Str, number: Int) -> List<Text> {
  tab.texts(css("{within} tbody tr > :nth-child({number})"))
}

// Logs a towel from the jar that's showing. With no count, it's left waiting.
pub fn log_test(tab: BrowserTab, sown: Str, sprouted: Str = "", day: Str? = none) {
  tab.click("Test")
  if day is some(sown_on) { tab.type("Sown on", sown_on) }
  tab.type("Seeds sown", sown)
  tab.type("Seeds that sprouted", sprouted)
  tab.click("Log the test")
}

// Fills in the form that sends seeds from some of a variety's jars, and leaves its others blank.
pub fn begin_sending(tab: BrowserTab, grower: Str, portions: [(Int, Int)]) {
  tab.visit("/#jar-{portions[0].0}")
  choose_for_jar(tab, "Send to a grower")
  tab.type("Grower", grower)
  for field in tab.texts(css("dialog label")).filter(it => it.starts_with("From jar")) {
    portion = portions.first_where(it => field.starts_with("From jar {it.0}'s"))
    tab.type(field, portion.map(it => "{it.1}") else "")
  }
}

pub fn send(tab: BrowserTab, grower: Str, portions: [(Int, Int)]) {
  begin_sending(tab, grower, portions)
  tab.click("Send it")
}

// The listed varieties that are said to be with a grower.
pub fn with_growers(tab: BrowserTab) -> List<Text> {
  tab.visit("/#season")
  (names, badges) = (tab.texts(css("#regrow h3")), tab.texts(css("#regrow hgroup .badge")))
  var found = List<Text>()
  for i, name in names {
    if badges[i] == "With a grower" { found.push(name) }
  }

  found.sorted()
}
