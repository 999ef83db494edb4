import test_tabs { css, in_row, open_tab, wait }
import ./steps { add_jar, column, figure, log_test, open_empty_library, problems }

with test_tabs

test "a test takes its seeds when it's sown, and counting it takes no more" {
  tab = open_empty_library()
  add_jar(tab, "Bean", "Borlotti", "2022", "900")
  tab.click("Test")
  expect tab.value("Seeds sown") == "20"
  tab.type("Seeds sown", "17")
  tab.click("Log the test")
  expect figure(tab, "count")[0] == "883" and figure(tab, "rate")[0] == "57%"
  expect figure(tab, "next-test")[0] == "Under way" and tab.is_visible("Ready in 8 days")

  tab.click("Count jar 1's towel")
  for seed in [1, 2, 9, 17, 9] { tab.click("Seed {seed}") }
  expect tab.value("Sprouted, of 17") == "3"
  tab.click("Save the count")
  expect figure(tab, "count")[0] == "883"
  expect column(tab, "#log", 1) == ["Test: 3 of 17 sprouted", "Shelved"]
  expect tab.is_visible("Jar 1 was put at 57%, and is now put at {figure(tab, "rate")[0]}.")
  expect figure(tab, "rate")[0] == "21%"
}

test "a test needs from 1 to 100 seeds, and a date" {
  (sown, day, problem) = each(
    ("0", "2027-03-01", "Sow from 1 to 100 seeds."),
    ("101", "2027-03-01", "Sow from 1 to 100 seeds."),
    ("10", "", "Give the date."),
  )

  tab = open_tab("/#jar-4")
  log_test(tab, sown, day: day)
  expect problems(tab) == [problem]
  tab.click("Cancel")
  expect figure(tab, "count")[0] == "120" and tab.is_disabled("Undo")
}

test "a count has to be given, and can't be more than was sown" {
  tab = open_tab("/#tests")
  tab.click("Count jar 7's towel")
  for typed in ["", "21", "-1"] {
    tab.type("Sprouted, of 20", typed)
    tab.click("Save the count")
    expect problems(tab) == ["Give the number that sprouted, from 0 to 20."]
  }

  tab.type("Sprouted, of 20", "14")
  expect tab.count(css(".towel [aria-pressed=true]")) == 14
  tab.click("Save the count")
  expect tab.texts(css(".towels h3")) == ["Carlin"]
}

test "a count goes on the towel whose button was pressed" {
  tab = open_tab("/#jar-10")
  log_test(tab, "20")

  // The lettuce's towel comes first, then the peas' earlier one, and then today's.
  tab.visit("/#tests")
  tab.click(css(".towels li:nth-child(3) button"))
  tab.type("Sprouted, of 20", "14")
  tab.click("Save the count")
  expect tab.texts(css(".towels p")) == ["Ready to count", "Ready in 5 days"]
  tab.visit("/#jar-10")
  expect column(tab, "#log", 1)[..2] == ["Test: 14 of 20 sprouted", "Test: on the towel"]
}

test "a second tab's count doesn't replace the first's" {
  tabs = [open_tab("/#jar-7"), open_tab("/#jar-7")]
  for i, tab in tabs {
    tab.click("Count jar 7's towel")
    tab.type("Sprouted, of 20", "{14 + i}")
  }

  for tab in tabs { tab.click("Save the count") }
  expect problems(tabs[1]) == ["That entry has been changed in another tab."]
  expect column(tabs[0], "#log", 1)[0] == "Test: 14 of 20 sprouted"
}

test "a spoiled towel keeps its seeds, and leaves the estimate alone" {
  tab = open_tab("/#jar-7")
  before = (figure(tab, "count"), figure(tab, "rate"))
  tab.click("Count jar 7's towel")
  tab.click("The towel spoiled")
  expect (figure(tab, "count"), figure(tab, "rate")) == before
  expect column(tab, "#log", 1)[0] == "Test: the towel spoiled"
}

test "an old test can be entered with its count, and goes in the log by its date" {
  tab = open_tab("/#jar-6")
  tab.click("Test")
  for (day, sprouted, problem) in [
    ("2027-03-02", "18", "That's still in the future."),
    ("2022-12-01", "18", "That's before this seed was harvested."),
    ("2024-01-10", "21", "Give the number that sprouted, from 0 to 20."),
  ] {
    tab.type("Sown on", day)
    tab.type("Seeds that sprouted", sprouted)
    tab.click("Log the test")
    expect problems(tab) == [problem]
  }

  tab.type("Seeds that sprouted", "18")
  tab.click("Log the test")
  expect column(tab, "#log", 3) == ["−50", "−20", "+340"]
}

test "a test that would use the reserve says so" {
  tab = open_tab("/#jar-6")
  tab.click("Test")
  tab.type("Seeds sown", "40")
  expect tab.count(css("dialog .warning")) == 0
  tab.type("Seeds sown", "41")
  expect tab.texts(css("dialog .warning")) == ["That takes 1 seed from the reserve."]
}

test "the schedule leaves out jars that are on a towel, surely weak, or all reserve" {
  tab = open_tab("/#tests")
  expect tab.texts(css(".towels p")) == ["Ready to count", "Ready in 5 days"]
  scheduled = tab.texts(css("#schedule tbody a"))
  expect scheduled.size == 10 and tab.count(css("#schedule .badge")) == 4
  expect scheduled[0] == "Long Island Cheese" and column(tab, "#schedule", 4)[0] == "10"
  expect column(tab, "#schedule", 3)[0] == "By now it could be anywhere from 57 to 92%"
  for name in ["Forellenschluss", "Carlin", "Glass Gem", "Fish", "Hollow Crown"] {
    expect not scheduled.has(name)
  }

  expect tab.count(css("#schedule a[href='#jar-1']")) == 0

  // The beans' range is 22 points in May 2027 and 35 a year later, and passes 30 in between.
  expect scheduled[4] == "Hidatsa Shield" and column(tab, "#schedule", 2)[4] == "Dec 2027"

  tab.click("Start a test of jar 11")
  tab.click("Log the test")
  expect not tab.texts(css("#schedule tbody a")).has("Black Krim")
  expect tab.texts(css(".towels h3")) == ["Forellenschluss", "Carlin", "Black Krim"]
}

test "an old uncounted jar is due a test from its reserve, which can make it safe" {
  tab = open_empty_library()
  add_jar(tab, "Bean", "Borlotti", "2020", "500")
  expect figure(tab, "count") == ["500", "500 held in reserve"]
  expect figure(tab, "next-test") == ["Due now", "With 10 seeds, using the reserve"]
  tab.visit("/#tests")
  expect column(tab, "#schedule", 3) == ["It has no counted test, and this one uses the reserve"]
  expect column(tab, "#schedule", 4) == ["10"]

  tab.click("This season")
  expect tab.texts(css("#regrow .first-test"))
    == ["Test it first, with 10 seeds from jar 1. Until that's counted, its rate is only a guess."]
  tab.click("Test jar 1")
  expect tab.value("Seeds sown") == "10"
  tab.type("Seeds that sprouted", "9")
  tab.click("Log the test")
  expect tab.texts(css("h1")) == ["Nothing has to be regrown in 2027"]

  tab.visit("/#jar-1")
  expect figure(tab, "count") == ["490", "73 held in reserve"] and figure(tab, "rate")[0] == "81%"
  expect figure(tab, "to-lend") == ["15 packets", "25 seeds in each"]
  expect tab.texts(css("#variety .badge")) == ["Safe"]
}

test "a first test only uses the reserve of a jar with 100 seeds" {
  (seeds, when, note, offers) = each(
    ("100", "Due now", "With 10 seeds, using the reserve", 1),
    ("99", "None", "No seed to spare", 0),
  )

  tab = open_empty_library()
  add_jar(tab, "Bean", "Borlotti", "2020", seeds)
  expect figure(tab, "next-test") == [when, note]
  tab.click("This season")
  expect tab.count(css("#regrow .first-test")) == offers
}

test "seed that should be long dead gets one test, and no more if it is" {
  tab = open_empty_library()
  add_jar(tab, "Onion", "Walla Walla", "2015", "5000")
  expect figure(tab, "next-test") == ["Due now", "With 10 seeds, using the reserve"]
  log_test(tab, "10", sprouted: "0")
  expect figure(tab, "next-test") == ["None", "It wouldn't change anything"]
}

test "a listed variety's card offers each first test, until its towel is sown" {
  tab = open_empty_library()
  add_jar(tab, "Bean", "Borlotti", "2021", "5000")
  add_jar(tab, "Bean", "Borlotti", "2015", "200")
  tab.visit("/#tests")
  expect column(tab, "#schedule", 3)
    == ["It has no counted test", "It has no counted test, and this one uses the reserve"]

  tab.click("This season")
  expect tab.has_text(css(".first-test"), "with 20 seeds from jar 1 and 10 seeds from jar 2.")
  tab.click("Test jar 2")
  tab.click("Log the test")
  expect tab.has_text(css(".first-test"), "with 20 seeds from jar 1.")
  expect not tab.is_visible("Test jar 2")
}

test "a page that's left open overnight moves on a day" {
  set_time_limit(120s)
  tab = open_tab("/#tests")
  wait(24h)
  expect tab.texts(css(".towels p")) == ["Ready to count", "Ready in 4 days"]
}
