import test_tabs { BrowserTab, css, open_tab }
import ./steps { column, figure, later, log_test, problems, send, with_growers }

with test_tabs

// All that the page says about a jar's own seed.
fn looks(tab: BrowserTab) -> List<Text> {
  curves = [".curve", ".band"].filter_map(part => tab.attribute(css(part), "points"))
  curves + figure(tab, "rate") + [figure(tab, "count")[0]] + tab.texts(css("#evidence, #log td"))
}

test "returned seed rescues the variety, and its tests leave the old jar as it was" {
  // The earlier harvest is old enough that its test would count, if it had been donated.
  year = each("2026", "2023")
  tab = open_tab("/#jar-5")
  before = looks(tab)
  expect tab.texts(css("#variety .badge")) == ["At risk now"]

  tab.click("Seed returned")
  expect tab.value("Grown by") == "" and tab.value("Harvest year") == "2026"
  tab.click("None")
  tab.type("Grown by", "Deon")
  tab.type("Seeds returned", "600")
  tab.type("Harvest year", year)
  tab.click("Shelve it")
  expect tab.texts(css("#provenance"))
    == ["Pepper · jar 17 · harvested {year} by Deon · grown from jar 5"]
  expect column(tab, "#log", 1) == ["Returned from jar 5's seed"]

  log_test(tab, "100", sprouted: "100")
  expect figure(tab, "count")[0] == "500"
  tab.click("jar 5")
  expect looks(tab) == before
  expect tab.texts(css("#variety .badge")) == ["Safe"]
  expect figure(tab, "count") == ["140", "0 held in reserve"]
}

test "a return needs a count, and a harvest that isn't before its parent's" {
  tab = open_tab("/#jar-5")
  tab.click("Seed returned")
  tab.click("None")
  tab.click("Shelve it")
  expect problems(tab) == [desk.count_needed]
  tab.type("Seeds returned", "600")
  tab.type("Harvest year", "2021")
  tab.click("Shelve it")
  expect problems(tab) == ["It can't be older than the 2022 seed that it was grown from."]
}

// In the sample, Deon took the peppers two days before the page is opened.
test "seed that a grower brings back in August is offered as that year's" {
  tab = later(open_tab("/"), 170)
  expect tab.texts(css(".grow-out")) == ["Deon has seed for 17 plants, due Dec 31, 2027."]
  tab.click("Seed returned: Fish")
  tab.click("Deon's 45 seeds, sent Aug 16, 2027")
  expect tab.value("Grown by") == "Deon" and tab.value("Harvest year") == "2027"
}

// The days are either side of sowing on May 1, of the harvest on September 1, and of the new year.
test "the year that's offered turns at sowing for a grower's seed, and at harvest for any other" {
  set_time_limit(120s)
  (days, growers, others) = each(
    (60, "2026", "2026"),
    (61, "2027", "2026"),
    (183, "2027", "2026"),
    (184, "2027", "2027"),
    (310, "2027", "2027"),
  )

  tab = later(open_tab("/"), days)
  for (number, year) in [(5, growers), (4, others)] {
    tab.visit("/#jar-{number}")
    tab.click("Seed returned")
    expect tab.value("Harvest year") == year
    tab.click("Cancel")
  }
}

const deons = "Deon's 45 seeds, sent Feb 27, 2027"

test "a borrower's old seed needs a choice, can't end a grow-out, and leaves it open" {
  tab = open_tab("/#jar-5")
  tab.click("Seed returned")
  tab.type("Seeds returned", "5")
  tab.type("Harvest year", "2023")
  tab.type("Grown by", "Ingrid")
  tab.click("Shelve it")
  expect problems(tab) == ["Choose the grow-out that this seed ends, or none."]

  tab.click(deons)
  expect tab.value("Grown by") == "Deon" and tab.value("Harvest year") == "2027"
  for year in ["2023", "2026"] {
    tab.type("Harvest year", year)
    tab.click("Shelve it")
    expect problems(tab) == ["That's before the grower's last seed was sent, on Feb 27, 2027."]
  }

  tab.type("Harvest year", "2023")
  tab.click("None")
  tab.click("Shelve it")
  expect tab.texts(css("#provenance"))
    == ["Pepper · jar 17 · harvested 2023 by Ingrid · grown from jar 5"]
  expect with_growers(tab) == ["Fish"] and tab.count(css(".grow-out")) == 1
}

test "choosing none takes back the year and the grower that were filled in" {
  tab = open_tab("/#jar-5")
  tab.click("Seed returned")
  tab.click(deons)
  tab.click("None")
  expect tab.value("Grown by") == "" and tab.value("Harvest year") == "2026"
}

test "a grow-out fills in the earlier of its due year and this year" {
  (days, year) = each((0, "2027"), (310, "2028"), (700, "2028"))
  var tab = open_tab("/")
  send(tab, "Tom", [(12, 250)])
  tab = later(tab, days)
  tab.visit("/#jar-12")
  tab.click("Seed returned")
  tab.click("Tom's 250 seeds, sent Mar 1, 2027")
  expect tab.value("Grown by") == "Tom" and tab.value("Harvest year") == year
}

test "a grow-out's return is grown from its main jar, whichever jar's page it's shelved from" {
  set_time_limit(120s)
  (seeds, main) = each((20, 1), (21, 16))
  tab = open_tab("/")
  send(tab, "Walter", [(1, 20), (16, seeds)])
  tab.visit(each("/#jar-1", "/#jar-16"))
  tab.click("Seed returned")
  tab.click("Walter's {20 + seeds} seeds, sent Mar 1, 2027")
  expect tab.has_text(css("dialog"), "Jar {main} stays just as it is")
  tab.type("Seeds returned", "300")
  tab.click("Shelve it")
  expect tab.texts(css("#provenance"))
    == ["Bean · jar 17 · harvested 2027 by Walter · grown from jar {main}"]
}

test "two tabs can't both return one grow-out" {
  tabs = [open_tab("/#jar-5"), open_tab("/#jar-5")]
  for tab in tabs {
    tab.click("Seed returned")
    tab.click(deons)
    tab.type("Seeds returned", "300")
  }

  for tab in tabs { tab.click("Shelve it") }
  expect problems(tabs[1]) == ["That grow-out has already been ended in another tab."]
  tabs[0].click("Shelf")
  expect tabs[0].count(css(".shelf li")) == 17
}
