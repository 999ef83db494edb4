// The rates that these tests expect of the sample were worked out apart from this program, by
// sampling the same model at random.
import test_tabs { BrowserTab, css, open_tab }
import ./steps { add_jar, choose_for_jar, figure, log_test, open_empty_library, remove_jar }

with test_tabs

test "a jar on the shelf leads to its figures" {
  tab = open_tab("/#shelf")
  tab.click(css(".shelf a[href='#jar-4']"))
  expect tab.texts(css("h1")) == ["Long Island Cheese"]
  expect figure(tab, "rate")[0] == "79%"

  // Of 180 seeds, 20 went to tests and 40 were lent. Two sowings of 12 at 41% take 59.
  expect figure(tab, "count") == ["120", "59 held in reserve"]

  // Eight seedlings at 79% take 11 seeds, and 51 are free once 10 are kept for a test.
  expect figure(tab, "to-lend") == ["3 packets", "15 seeds in each"]
  expect figure(tab, "next-test") == ["Due now", "With 10 seeds"]
  expect tab.has_text(css("#variety li"), "2022 harvest, 79% today")
    and tab.has_text(css("#variety li"), "59 held")
}

test "an untested jar says what it leans on, which leaves out the returned beans" {
  tab = open_tab("/#jar-6")
  expect figure(tab, "rate") == ["69%", "Likely 31 to 92%"]
  expect figure(tab, "to-lend") == ["None", "No packet to spare"]
  expect tab.texts(css("#evidence")) == [
    "It has no counted test yet, so this leans wholly on 4 tests from 2 other jars of the crop.",
  ]
  expect tab.count(css("circle.kin")) == 4 and tab.count(css("circle.own")) == 0
}

test "a jar leans on a test from September 2 of its seed's second year, but not September 1" {
  (day, rate, leaned_on) = each(
    ("2025-09-01", "31%", "what's usual for the crop"),
    ("2025-09-02", "29%", "1 test from 1 other jar of the crop"),
  )

  tab = open_empty_library()
  add_jar(tab, "Bean", "Mayflower", "2020", "400")
  add_jar(tab, "Bean", "Provider", "2024", "400")
  log_test(tab, "20", sprouted: "4", day: day)
  tab.visit("/#jar-1")
  expect figure(tab, "rate")[0] == rate
  expect tab.texts(css("#evidence"))
    == ["It has no counted test yet, so this leans wholly on {leaned_on}."]
}

test "a variety that's short holds every seed, and says why" {
  tab = open_tab("/#jar-13")
  expect figure(tab, "count") == ["300", "300 held in reserve"]
  expect figure(tab, "to-lend") == ["None", "Kept for growers"]
  expect figure(tab, "next-test") == ["None", "No seed to spare"]
  expect tab.texts(css("#prospects"))
    == ["This season we can count on only 186 of the 200 seedlings that its reserve needs."]
}

test "a jar that dies suddenly puts its variety on the list, and says which tests it goes by" {
  tab = open_tab("/#jar-9")
  expect tab.texts(css("#variety .badge")) == ["Safe"]
  log_test(tab, "10", sprouted: "0")
  expect tab.texts(css("#variety .badge")) == ["At risk now"]
  expect tab.has_text(css("#evidence"), "this leaves out 2 earlier tests.")
  expect figure(tab, "next-test") == ["None", "Unless you doubt the towel"]
}

// Each test is its day, the seeds sown and the number that sprouted.
fn open_new_peas(tests: [(Str, Str, Str)]) -> BrowserTab {
  tab = open_empty_library()
  add_jar(tab, "Pea", "Alderman", "2026", "1000")
  for (day, sown, sprouted) in tests { log_test(tab, sown, sprouted, day: day) }
  tab
}

fn warns_of_damp(tab: BrowserTab) -> Bool { tab.has_text(css("#evidence"), "damp or weevils") }

test "a jar that dies in its first summer is listed, whichever test is entered first" {
  good = ("2026-07-01", "20", "20")
  dead = ("2026-08-28", "10", "0")
  tab = open_new_peas(each([good, dead], [dead, good], [good, ("2026-09-01", "10", "0")]))
  expect figure(tab, "rate") == ["4%", "Likely 1 to 14%"] and warns_of_damp(tab)
  expect figure(tab, "count") == ["970", "970 held in reserve"]
  expect figure(tab, "to-lend")[0] == "None"
  tab.visit("/#season")
  expect tab.texts(css("#regrow h3")) == ["Alderman"]
  expect tab.texts(css("#regrow hgroup .badge")) == ["At risk now"]
}

test "a second good test in the first summer adds to the first" {
  tab = open_new_peas([("2026-07-01", "20", "20"), ("2026-08-28", "10", "9")])
  expect figure(tab, "rate")[0] == "94%" and figure(tab, "to-lend")[0] == "25 packets"
  expect not warns_of_damp(tab)
}

test "two towels that were sown on one day count together" {
  tab = open_new_peas([("2026-08-28", "20", "20"), ("2026-08-28", "10", "0")])
  expect figure(tab, "rate")[0] == "69%" and not warns_of_damp(tab)
}

fn numbers(tab: BrowserTab, selector: Str, attribute: Str) -> List<F64> {
  text = tab.attribute(css(selector), attribute) else panic("no such attribute")
  text.replace("%", "").replace(",", " ").split(' ').list().filter_map(part => part.to_float())
}

// The corn's chart spans six years from September 2025.
test "the chart puts a test, today and the years where they belong" {
  tab = open_tab("/#jar-13")
  expect numbers(tab, "circle.own", "cx") == [7.62] and numbers(tab, "circle.own", "cy") == [10.0]
  expect numbers(tab, ".today-dot", "cx") == [24.91]
  expect numbers(tab, ".today-dot", "cy")[0].is_near(100.0 - 83.1, 0.5)
  expect tab.texts(css("text.year")) == ["2026", "2027", "2028", "2029", "2030", "2031"]
  expect tab.attribute(css("text.year", text: "2027"), "x") == "22.22%"

  // A quarter of the way along is today, to within two days.
  (line, range) = (numbers(tab, ".curve", "points"), numbers(tab, ".band", "points"))
  expect line[30] == 25.0 and line[31].is_near(100.0 - 83.1, 0.5)
  expect range[31].is_near(100.0 - 92.4, 0.5) and range[213].is_near(100.0 - 66.7, 0.5)

  // With no test, corn is at half after three and a half years.
  expect numbers(tab, ".kin-curve", "points")[71] == 50.0
}

test "the picture shows how full the jar is, how much is alive, and the reserve" {
  tab = open_tab("/#jar-4")
  (living, dead) = (tab.attribute(css(".living"), "d"), tab.attribute(css(".dead"), "d"))

  // Two thirds of the picture's 40 places is 27 seeds, and 79% of those is 21.
  expect living?.split('M').list().size == 21 + 1 and dead?.split('M').list().size == 6 + 1
  expect numbers(tab, "line.reserve", "y1")[0].is_near(121.0 - 80.0 * 59.0 / 180.0, 0.01)
}

test "an address with no jar says so" {
  expect open_tab("/#jar-99").is_visible("There's no jar 99")
}

test "removing a jar can be undone and redone" {
  tab = open_tab("/#jar-4")
  expect tab.is_disabled("Undo")
  remove_jar(tab, 4)
  expect tab.count(css(".shelf li")) == 15
  tab.click("Undo")
  expect tab.count(css(".shelf li")) == 16 and tab.is_visible("The last change is undone.")
  tab.click("Redo")
  expect tab.count(css(".shelf li")) == 15
}

test "a jar with seed in an open grow-out can't be removed, and its grower is named" {
  tab = open_tab("/#jar-5")
  remove_jar(tab, 5)
  expect tab.is_visible(
    "Seed from this jar is still with Deon, so it can't be removed until that's returned or has failed."
  )
  expect tab.texts(css("h1")) == ["Fish"] and tab.is_disabled("Undo")
}

test "a form whose jar is removed in another tab says so" {
  (tab, other) = (open_tab("/#jar-4"), open_tab("/#jar-4"))
  choose_for_jar(tab, "Throw seed away")
  remove_jar(other, 4)
  expect tab.is_visible("It was removed in another tab.")
}
