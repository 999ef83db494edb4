import test_tabs { BrowserTab, css, in_row, open_tab }
import ./steps {
  add_jar, column, discard, figure, log_test, open_empty_library, problems, send, with_growers,
}

with test_tabs

fn listed(tab: BrowserTab) -> List<Text> { tab.texts(css("#regrow h3")) }

test "the list has the most urgent first, and those with a grower last" {
  tab = open_tab("/")
  expect tab.texts(css("h1")) == ["Regrow 4 varieties in 2027"]
  expect tab.has_text(css("#summary"), "15 varieties in 16 jars, and 3 could be lost")
  expect listed(tab) == ["Aunt Ruby's Green", "Glass Gem", "Hollow Crown", "Fish"]

  // A hundred plants at a cautious 62% take 162 seeds.
  expect tab.texts(css(".sowing"))[1] == "Sow 162 seeds from jar 13 to raise 100 plants."
  expect tab.texts(css(".grow-out")) == ["Deon has seed for 19 plants, due Dec 31, 2027."]
}

test "a variety goes to a grower, comes back, and leaves the list" {
  tab = open_tab("/")
  tab.click("Send to a grower: Glass Gem")
  tab.click("Send it")
  expect problems(tab) == ["Give the grower's name, so that you can ask later."]
  tab.type("Grower", "Ada")
  tab.click("Send it")
  expect listed(tab) == ["Aunt Ruby's Green", "Hollow Crown", "Fish", "Glass Gem"]

  tab.click("Seed returned: Glass Gem")
  tab.click("Ada's 162 seeds, sent Mar 1, 2027")
  tab.type("Seeds returned", "2000")
  tab.click("Shelve it")
  expect tab.has_text(css("#provenance"), "by Ada · grown from jar 13")
  tab.click("jar 13")
  expect figure(tab, "count")[0] == "138"
  tab.click("This season")
  expect listed(tab) == ["Aunt Ruby's Green", "Hollow Crown", "Fish"]
}

test "a sowing from two jars is logged whole or not at all" {
  tab = open_empty_library()
  add_jar(tab, "Bean", "Borlotti", "2024", "8")
  add_jar(tab, "Bean", "borlotti", "2026", "6")
  tab.click("This season")
  expect tab.texts(css(".sowing")) == [
    "Sow all that's left, 6 seeds from jar 2 and 8 seeds from jar 1. It may not give the 20 plants that it should have.",
  ]

  tab.click("Send to a grower: Borlotti")
  tab.type("Grower", "Ada")
  tab.type("From jar 1's 8 seeds", "9")
  tab.click("Send it")
  expect problems(tab) == ["The jar has only 8 seeds."]
  tab.type("From jar 1's 8 seeds", "8")
  tab.click("Send it")
  expect tab.texts(css(".why")) == ["Every jar of it is empty."]

  tab.click("Undo")
  tab.visit("/#jar-2")
  expect column(tab, "#log", 1) == ["Shelved"]
}

test "last season's grower is remembered, and what they return is credited to the right jar" {
  tab = open_empty_library()
  add_jar(tab, "Bean", "Borlotti", "2021", "200")
  add_jar(tab, "Bean", "Borlotti", "2026", "6")
  tab.click("This season")
  tab.click("Send to a grower: Borlotti")
  tab.type("Grower", "Ada")
  tab.type("From jar 2's 6 seeds", "")
  tab.type("Sent on", "2027-03-02")
  tab.click("Send it")
  expect problems(tab) == ["That's still in the future."]
  tab.type("Sent on", "2026-04-10")
  tab.click("Send it")

  // She took all 200 seeds of jar 1, which in May 2026 was at 54%.
  expect tab.texts(css(".grow-out")) == ["Ada has seed for 108 plants, due Dec 31, 2026. Overdue"]
  expect tab.texts(css("#regrow hgroup .badge")) == ["At risk now"]
  tab.click("Seed returned: Borlotti")
  expect tab.has_text(css("dialog"), "Jar 1 stays just as it is")
}

test "the call for growers names only the varieties that need one" {
  tab = open_tab("/")
  tab.click("Copy a call for growers")
  lines = (tab.copied() else "").lines().filter(line => line.starts_with("- "))
  expect lines == [
    "- Aunt Ruby's Green tomato: room for 10 plants",
    "- Glass Gem corn: room for 100 plants",
    "- Hollow Crown parsnip: room for 50 plants, and it takes two years",
  ]
}

test "an empty library says how to begin, and a healthy one says that all is well" {
  tab = open_empty_library()
  tab.click("This season")
  expect tab.is_visible("Start with one jar")
  add_jar(tab, "Tomato", "Roma", "2026", "500")
  tab.click("This season")
  expect tab.texts(css("h1")) == ["Nothing has to be regrown in 2027"]
}

// Untested tomatoes reach half after seven years, and beans after five.
test "each bar ends at the last spring before its seed falls below half" {
  tab = open_empty_library()
  add_jar(tab, "Tomato", "Roma", "2023", "9000")
  add_jar(tab, "Bean", "Borlotti", "2022", "9000")
  add_jar(tab, "Pea", "Alderman", "2021", "9000")
  tab.click("This season")
  expect tab.texts(css(".timeline a")) == ["Alderman pea", "Borlotti bean", "Roma tomato"]
  expect tab.texts(css(".bar")) == ["At risk now", "2027", "2030"]
  expect tab.attribute(css(".bar", text: "2030"), "style")?.contains("width: 50") == true

  // In May 2028 the beans' log-odds are 2.66 * (1 - 5.67 / 5), which is 41%.
  expect tab.texts(css(".why"))[1]
    == "By spring 2028 its best jar is down to 41%, and seed under 50% grows feebly."
}

fn expect_summary(tab: BrowserTab, jars: Str, ending: Str) {
  expect tab.texts(css("#summary"))
    == ["Seed dies slowly in storage. The library keeps 1 variety in {jars}, {ending}"]
}

test "seed that outlasts the chart is said to keep for 8 seasons or more" {
  tab = open_empty_library()
  add_jar(tab, "Cucumber", "Lemon", "2026", "2000")
  log_test(tab, "20", sprouted: "20")
  expect figure(tab, "rate")[0] == "96%" and figure(tab, "count")[1] == "28 held in reserve"
  expect figure(tab, "to-lend") == ["128 packets", "15 seeds in each"]
  expect tab.texts(css("#evidence"))
    == ["Fitted to 1 test of its own, leaning on what's usual for the crop."]
  expect tab.texts(css("#prospects")) == ["It should keep for 8 seasons or more."]

  tab.click("This season")
  expect tab.texts(css(".bar")) == ["2034 or later"]
  expect_summary(tab, "1 jar", "and none is at risk before next season.")
}

test "a pinch of strong seed beside plenty of weak leaves a variety at risk, and is sown first" {
  tab = open_empty_library()
  add_jar(tab, "Bean", "Provider", "2021", "5000")
  add_jar(tab, "Bean", "Provider", "2026", "8")
  tab.click("This season")
  expect tab.texts(css("#regrow hgroup .badge")) == ["At risk now"]
  expect tab.texts(css(".why"))
    == ["This season too little of its seed will be sprouting at 50% or better."]
  expect tab.texts(css(".sowing"))
    == ["Sow 8 seeds from jar 2 and 203 seeds from jar 1 to raise 20 plants."]
}

test "there's no call for growers once each listed variety has one" {
  tab = open_empty_library()
  add_jar(tab, "Bean", "Provider", "2022", "400")
  tab.click("This season")
  expect tab.is_visible("Copy a call for growers")

  send(tab, "Ada", [(1, 100)])
  expect with_growers(tab) == ["Provider"]
  expect tab.texts(css(".grow-out")) == ["Ada has seed for 54 plants, due Dec 31, 2027."]
  expect_summary(tab, "1 jar", "and each one at risk has a grower.")
  expect not tab.is_visible("Copy a call for growers")
}

test "a variety with no seed left could be lost, but has nothing to offer a grower" {
  tab = open_empty_library()
  add_jar(tab, "Bean", "Provider", "2024", "30")
  discard(tab, 1, "30")
  tab.click("This season")
  expect tab.texts(css("#regrow hgroup .badge")) == ["No seed left"]
  expect tab.texts(css(".sowing")) == ["Ask past borrowers or another library for seed."]
  expect tab.count(css("#regrow button")) == 0
  expect_summary(tab, "1 jar", "and 1 could be lost without a grower.")
  expect not tab.is_visible("Copy a call for growers")
}

test "the bench agrees with the screens that it leads to" {
  tab = open_tab("/")
  [ready, due, packets, overdue] =
    tab.texts(css("#bench strong")) else panic("expected four figures")
  expect ready == "1" and due == "4" and overdue == "0"
  tab.click("Packets to lend")
  expect tab.texts(css("h1")) == ["{packets} packets to lend"]
}

fn lines(tab: BrowserTab) -> List<Text> {
  tab.visit("/#season")
  tab.texts(css(".grow-out"))
}

test "a short grow-out leaves its variety without a grower, until one more seed joins it" {
  set_time_limit(120s)
  tab = open_tab("/")
  deons = "Deon has seed for 19 plants, due Dec 31, 2027."
  short = "Priya has seed for 99 plants, due Dec 31, 2027. Short"
  send(tab, "Priya", [(13, 123)])
  expect lines(tab) == [short, deons] and with_growers(tab) == ["Fish"]
  expect tab.has_text(css("#summary"), "and 3 could be lost")
  expect tab.texts(css(".sowing")).has("Sow 162 seeds from jar 13 to raise 100 plants.")

  send(tab, "priya", [(13, 1)])
  expect lines(tab) == [deons, "Priya has seed for 100 plants, due Dec 31, 2027."]
  expect with_growers(tab) == ["Fish", "Glass Gem"]

  tab.visit("/#jar-13")
  tab.click(in_row("Sent to priya to regrow", "Erase"))
  expect lines(tab) == [short, deons] and with_growers(tab) == ["Fish"]

  send(tab, "Tom", [(13, 1)])
  expect lines(tab) == [short, "Tom has seed for 0 plants, due Dec 31, 2027. Short", deons]
  expect with_growers(tab) == ["Fish"]
}

test "a poor towel makes a grow-out short, so its variety needs a grower" {
  tab = open_tab("/#jar-5")
  log_test(tab, "20", sprouted: "2")
  expect lines(tab) == ["Deon has seed for 9 plants, due Dec 31, 2027. Short"]
  expect with_growers(tab).is_empty() and tab.has_text(css("#summary"), "and 4 could be lost")
}
