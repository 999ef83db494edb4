// Steps and questions that the page tests share.
import test_tabs { BrowserTab, css, open_tab, role }

// The lines of one of the figures on a jar's page.
pub fn figure(tab: BrowserTab, id: Str) -> List<Text> { tab.texts(css("#{id} dd")) }

pub fn problems(tab: BrowserTab) -> List<Text> { tab.texts(css("dialog [role=alert]")) }

pub fn open_empty_library() -> BrowserTab {
  tab = open_tab("/")
  tab.click("Start your own")
  tab.click("Empty the shelf")
  tab
}

pub fn add_jar(tab: BrowserTab, crop: Str, name: Str, year: Str, seeds: Str) {
  tab.visit("/#shelf")
  tab.click("Add a jar")
  tab.type("Crop", crop)
  tab.type("Variety", name)
  tab.type("Harvest year", year)
  tab.type("Starting seeds", seeds)
  tab.click("Shelve it")
}

pub fn choose_for_jar(tab: BrowserTab, item: Str) {
  tab.click("More for this jar")
  tab.click(role(:menuitem, item))
}

// One column of a table, counting from 1.
pub fn column(tab: BrowserTab, within: Str, number: Int) -> List<Text> {
  tab.texts(css("{within} tbody tr > :nth-child({number})"))
}

// Logs a towel from the jar that's showing. With no count, it's left waiting.
pub fn log_test(tab: BrowserTab, sown: Str, sprouted: Str = "") {
  tab.click("Test")
  tab.type("Seeds sown", sown)
  tab.type("Seeds that sprouted", sprouted)
  tab.click("Log the test")
}
