import test_tabs { css, open_tab, role }
import ./steps { add_jar, column, figure, later, log_test, send }

with test_tabs

// It's followed on March 1, 2027, and on August 31, which is the last day that it speaks for.
test "the example in README.md runs as shown" {
  tab = later(open_tab("/"), each(0, 183))
  tab.click("Start your own")
  tab.click("Empty the shelf")
  add_jar(tab, "Bean", "Provider", "2024", "400")
  log_test(tab, "20", sprouted: "18", day: "2026-12-01")
  expect figure(tab, "count") == ["380", "63 held in reserve"]
  expect figure(tab, "to-lend") == ["11 packets", "25 seeds in each"]

  add_jar(tab, "Pea", "Alderman", "2021", "200")
  tab.click("This season")
  expect tab.texts(css("h1")) == ["Regrow 1 variety in 2027"]
  expect tab.texts(css("#regrow h3")) == ["Alderman"]
  expect tab.texts(css("#regrow hgroup .badge")) == ["At risk now"]
}

test "each screen opens at its top, and Back closes a form that was left open" {
  tab = open_tab("/")
  tab.click("Trail of Tears bean")
  expect 0.0 < tab.bounding_box(css("h1")).y < 300.0
  tab.click("Lend")
  expect tab.count(role(:dialog)) == 1
  tab.back()
  expect tab.count(role(:dialog)) == 0 and tab.title() == "This season · Seed Jars"
}

test "coming back from a jar finds its place on the shelf" {
  tab = open_tab("/#jar-3")
  tab.resize(390, 600)
  tab.click("All jars")
  expect tab.is_focused(css("#shelved-3")) and 0.0 < tab.bounding_box(css("#shelved-3")).y < 600.0
}

test "the explanation lists every crop" {
  tab = open_tab("/")
  tab.click("How it works")
  expect column(tab, "#crops", 1).size == 33
  expect tab.texts(css("#crops tbody tr:nth-child(2) > *")) == ["Bean", "5", "20", "20", "8"]
}

test "every screen fits a small phone, even with a long name" {
  set_time_limit(120s)
  tab = open_tab("/")
  add_jar(tab, "Bean", "Runner".repeat(12), "2020", "1000000")
  send(tab, "Wolfeschlegel".repeat(5), [(17, 999_990)])
  tab.resize(340, 700)
  for screen in ["season", "shelf", "tests", "lending", "growers", "about", "jar-7", "jar-17"] {
    tab.visit("/#{screen}")
    expect not tab.overflows_horizontally(css("html"))
  }
}

test "clicking and typing at random never breaks the page" {
  set_time_limit(120s)
  open_tab(each("/", "/#tests", "/#jar-7", "/#growers")).run_random_steps(60)
}
