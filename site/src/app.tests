import test_tabs { css, open_tab, role }
import ./steps { add_jar, column, send }

with test_tabs

test "each screen opens at its top, and Back closes a form that was left open" {
  tab = open_tab("/")
  tab.click("Trail of Tears bean")
  expect 0.0 < tab.bounding_box(css("h1")).y < 300.0
  tab.click("Lend")
  expect tab.count(role(:dialog)) == 1
  tab.back()
  expect tab.count(role(:dialog)) == 0 and tab.title() == "This season · Seed Jars"
}

test "coming back from a jar finds its place on the shelf" {
  tab = open_tab("/#jar-3")
  tab.resize(390, 600)
  tab.click("All jars")
  expect tab.is_focused(css("#shelved-3")) and 0.0 < tab.bounding_box(css("#shelved-3")).y < 600.0
}

test "the explanation lists every crop" {
  tab = open_tab("/")
  tab.click("How it works")
  expect column(tab, "#crops", 1).size == 33
  expect tab.texts(css("#crops tbody tr:nth-child(2) > *")) == ["Bean", "5", "20", "20", "8"]
}

test "every screen fits a small phone, even with a long name" {
  set_time_limit(120s)
  tab = open_tab("/")
  add_jar(tab, "Bean", "Runner".repeat(12), "2020", "1000000")
  send(tab, "Wolfeschlegel".repeat(5), [(17, 999_990)])
  tab.resize(340, 700)
  for screen in ["season", "shelf", "tests", "lending", "growers", "about", "jar-7", "jar-17"] {
    tab.visit("/#{screen}")
    expect not tab.overflows_horizontally(css("html"))
  }
}

test "clicking and typing at random never breaks the page" {
  set_time_limit(120s)
  open_tab(each("/", "/#tests", "/#jar-7", "/#growers")).run_random_steps(60)
}
