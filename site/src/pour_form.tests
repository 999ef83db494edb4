import test_tabs { BrowserTab, css, in_row, open_tab, role, wait }
import ./steps {
  add_jar, backup_of, choose_for_jar, column, correct, discard, figure, log_test, offer,
  open_empty_library, problems, remove_jar,
}

with test_tabs

const menu_item = "Pour into another jar"

// Each jar is its starting count, and how many of 20 sprouted today.
fn open_tested_beans(year: Str, jars: [(Int, Int)]) -> BrowserTab {
  tab = open_empty_library()
  for (seeds, sprouted) in jars {
    add_jar(tab, "Bean", "Provider", year, "{seeds}")
    log_test(tab, "20", "{sprouted}")
  }

  tab
}

// Jar 1 has 180 seeds and jar 2 has 130, after the same test.
fn open_two_jars() -> BrowserTab { open_tested_beans("2024", [(200, 18), (150, 18)]) }

fn begin_pour(tab: BrowserTab, from: Int) {
  tab.visit("/#jar-{from}")
  choose_for_jar(tab, menu_item)
}

// Pours a jar into its variety's only other one.
fn pour(tab: BrowserTab, from: Int) {
  begin_pour(tab, from)
  tab.click("Pour it")
}

fn can_pour(tab: BrowserTab, from: Int) -> Bool {
  tab.visit("/#jar-{from}")
  tab.click("More for this jar")
  is_disabled = tab.is_disabled(role(:menuitem, menu_item))
  tab.press("escape")
  not is_disabled
}

fn counts(tab: BrowserTab, numbers: [Int] = [1, 2]) -> List<Text> {
  var found = List<Text>()
  for number in numbers {
    tab.visit("/#jar-{number}")
    found.push(figure(tab, "count")[0])
  }

  found
}

fn newest_line(tab: BrowserTab, number: Int) -> List<Text> {
  tab.visit("/#jar-{number}")
  tab.texts(css("#log tbody tr:first-child > *"))[..4]
}

fn erase_pour(tab: BrowserTab, number: Int) {
  tab.visit("/#jar-{number}")
  line = column(tab, "#log", 1).first_where(it => it.starts_with("Poured")) else panic("no pour")
  wait(10s)  // The toasts of the steps before this one cover the log until they fade.
  tab.click(in_row(line, "Erase"))
}

fn expect_poured_into_first(tab: BrowserTab) {
  expect newest_line(tab, 1) == ["Poured in from jar 2", "Mar 1, 2027", "+130", "310"]
  expect figure(tab, "rate")[0] == "88%" and figure(tab, "count") == ["310", "59 held in reserve"]
  expect figure(tab, "to-lend") == ["9 packets", "25 seeds in each"]
  expect figure(tab, "next-test") == ["Feb 2029", "With 10 seeds"]
  expect newest_line(tab, 2) == ["Poured into jar 1", "Mar 1, 2027", "−130", "0"]
  expect not can_pour(tab, 2)
}

test "a pour makes the seed the other jar's own, and lasts through a reload and a backup" {
  tab = open_two_jars()
  for number in 1..=2 {
    tab.visit("/#jar-{number}")
    expect figure(tab, "rate")[0] == "88%" and figure(tab, "to-lend")[0] == "4 packets"
  }

  begin_pour(tab, 2)
  expect tab.texts(css("#will-hold")) == ["Jar 1 will hold 310 seeds."]
  tab.click("Pour it")
  expect tab.is_visible("Poured 130 seeds into jar 1.")
  expect_poured_into_first(tab)
  tab.reload()
  expect_poured_into_first(tab)

  other = open_tab("/", browser: "phone")
  offer(other, backup_of(tab))
  other.click("Restore")
  expect_poured_into_first(other)
}

test "a pour is one step for Undo" {
  tab = open_two_jars()
  pour(tab, 1)
  expect counts(tab) == ["0", "310"] and figure(tab, "count")[1] == "59 held in reserve"
  expect figure(tab, "to-lend")[0] == "9 packets"
  tab.click("Undo")
  expect counts(tab) == ["180", "130"]
  tab.click("Redo")
  expect counts(tab) == ["0", "310"]
}

test "erasing either line takes back both" {
  (number, news) = each((2, "counted back in."), (1, "counted back in jar 2."))
  tab = open_two_jars()
  before = backup_of(tab)
  pour(tab, 2)
  erase_pour(tab, number)
  expect tab.is_visible("Erased, and 130 seeds {news}")
  expect counts(tab) == ["180", "130"] and backup_of(tab) == before
}

test "a pour is erased while the receiving jar has its seeds" {
  tab = open_two_jars()
  pour(tab, 2)
  discard(tab, 1, "180")
  erase_pour(tab, each(1, 2))
  expect counts(tab) == ["0", "130"]
}

test "a pour can't be erased once the receiving jar has fewer" {
  tab = open_two_jars()
  pour(tab, 2)
  discard(tab, 1, "181")
  before = backup_of(tab)
  erase_pour(tab, each(1, 2))
  expect tab.is_visible("Jar 1 has only 129 seeds now, so it can't give back the 130 poured in.")
  expect counts(tab) == ["129", "0"] and backup_of(tab) == before
}

test "correcting a starting count leaves the pour as it was, and can't overdraw either jar" {
  tab = open_two_jars()
  pour(tab, 2)
  discard(tab, 1, "250")
  expect counts(tab) == ["60", "0"]
  correct(tab, 1, [("Starting seeds", "139")])
  expect problems(tab) == [
    "The log shows 140 seeds taken out beyond what was poured in, so it began with at least that.",
  ]
  tab.click("Cancel")
  correct(tab, 1, [("Starting seeds", "140")])
  expect column(tab, "#log", 3) == ["−250", "+130", "−20", "+140"]

  correct(tab, 2, [("Starting seeds", "149")])
  expect problems(tab) == ["The log shows 150 seeds taken out, so it held at least that."]
  tab.click("Cancel")
  correct(tab, 2, [("Starting seeds", "160")])
  expect column(tab, "#log", 3) == ["−130", "−20", "+160"] and counts(tab) == ["0", "10"]
}

test "a correction goes by the jar's count now, and its log shows if it was short before a pour" {
  tab = open_two_jars()
  pour(tab, 2)
  correct(tab, 1, [("Starting seeds", "15")])
  expect column(tab, "#log", 4) == ["125", "−5", "15"]
}

test "removing either jar leaves the other's seeds and line, which can't then be erased" {
  (removed, kept, what, left) =
    each((2, 1, "Poured in from jar 2", "310"), (1, 2, "Poured into jar 1", "0"))
  tab = open_two_jars()
  pour(tab, 2)
  remove_jar(tab, removed)
  erase_pour(tab, kept)
  expect tab.is_visible("Jar {removed} has been removed, so the pour can't be taken back.")
  expect newest_line(tab, kept)[0] == what and counts(tab, [kept]) == [left]
}

fn open_two_corns(first: Str, second: Str) -> BrowserTab {
  tab = open_empty_library()
  for seeds in [first, second] { add_jar(tab, "Corn", "Bloody Butcher", "2025", seeds) }
  tab
}

test "two jars that are too small to test can be tested as one" {
  tab = open_two_corns("60", "60")
  for number in 1..=2 {
    tab.visit("/#jar-{number}")
    expect figure(tab, "next-test") == ["None", "No seed to spare"]
  }

  pour(tab, 2)
  tab.visit("/#jar-1")
  expect figure(tab, "count") == ["120", "120 held in reserve"]
  expect figure(tab, "next-test") == ["Due now", "With 10 seeds, using the reserve"]
}

test "a jar that holds more than it began with is drawn just full, with its reserve inside it" {
  tab = open_two_corns("60", "60")
  tab.visit("/#jar-1")
  full = tab.attribute(css(".jar-picture .living"), "d")
  pour(tab, 2)
  tab.visit("/#jar-1")
  expect full is not none and tab.attribute(css(".jar-picture .living"), "d") == full
  expect tab.attribute(css(".jar-picture .reserve"), "y1") == "41"
}

test "a pour can fill a jar to a million seeds" {
  tab = open_two_corns("600000", "400000")
  pour(tab, 2)
  expect counts(tab) == ["1,000,000", "0"]
}

test "a pour past a million seeds is refused, and says why" {
  tab = open_two_corns("600000", "400001")
  before = backup_of(tab)
  pour(tab, 2)
  expect problems(tab) == ["Jar 1 would have 1,000,001 seeds, and a jar can't hold over a million."]
  tab.click("Cancel")
  expect backup_of(tab) == before
}

test "a variety's only jar can't be poured" {
  tab = open_tab("/")
  expect not can_pour(tab, 5) and can_pour(tab, 1)
}

test "the sample's returned beans can't be mixed with the old ones, either way" {
  tab = open_tab("/")
  begin_pour(tab, each(1, 16))
  why = "Jar 16 is returned seed, which keeps a history of its own. Mixing it would make old seed look younger."
  expect problems(tab) == [why] and tab.count(css("#will-hold")) == 0
  tab.click("Pour it")
  expect problems(tab) == [why]
  tab.click("Cancel")
  expect tab.is_disabled("Undo")
}

test "the form offers just the variety's other jars, and says what each would hold or why not" {
  tab = open_two_jars()
  add_jar(tab, "Pea", "Provider", "2024", "90")
  add_jar(tab, "Bean", "Provider", "2024", "920")
  begin_pour(tab, 4)
  tab.click("Pour it")
  expect problems(tab) == ["Choose the jar to pour it into."]
  tab.click("Jar 1: 180 seeds of 2024")
  expect problems(tab) == [
    "Jar 4 has no counted towel, so its seed could be dead, and jar 1's test would vouch for it. Count a towel from jar 4 first.",
  ]
  tab.click("Cancel")

  log_test(tab, "20", "2")
  begin_pour(tab, 4)
  tab.click("Jar 2: 130 seeds of 2024")
  expect problems(tab) == [too_weak(4, 6, 2, 67)]
  tab.click("Cancel")

  begin_pour(tab, 2)
  expect tab.texts(css("dialog label")) == ["Jar 1: 180 seeds of 2024", "Jar 4: 900 seeds of 2024"]
  tab.click("Jar 1: 180 seeds of 2024")
  expect tab.texts(css("#will-hold")) == ["Jar 1 will hold 310 seeds."]
  tab.click("Jar 4: 900 seeds of 2024")
  expect problems(tab) == [too_weak(4, 6, 2, 67)] and tab.count(css("#will-hold")) == 0
  tab.click("Cancel")

  add_jar(tab, "Bean", "Provider", "2024", "520")
  log_test(tab, "20", "18")
  begin_pour(tab, 2)
  tab.click("Jar 1: 180 seeds of 2024")
  tab.click("Jar 5: 500 seeds of 2024")
  expect tab.texts(css("#will-hold")) == ["Jar 5 will hold 630 seeds."]
  tab.click("Pour it")
  expect counts(tab, [1, 2, 3, 4, 5]) == ["180", "0", "90", "900", "630"]
}

test "two tabs can't both pour the same seed" {
  tabs = [open_two_jars(), open_tab("/")]
  for tab in tabs { begin_pour(tab, 2) }
  for tab in tabs { tab.click("Pour it") }
  expect problems(tabs[1]) == ["The jar has only 0 seeds."]
  expect counts(tabs[0]) == ["310", "0"]
}

test "a pour goes by a save that the tab hadn't yet heard of" {
  (tab, other) = (open_two_jars(), open_tab("/", browser: "phone"))
  offer(other, backup_of(tab))
  other.click("Restore")
  remove_jar(other, 1)

  begin_pour(tab, 2)
  tab.store(:local, "seed-jars", other.stored(:local, "seed-jars"), is_heard: false)
  tab.click("Pour it")
  expect problems(tab) == ["That jar has been removed."]
  tab.click("Cancel")
  expect counts(tab, [2]) == ["130"]
}

// The form says why before anything is pressed, and pressing on changes nothing.
fn expect_refused(tab: BrowserTab, from: Int, why: Str) {
  before = backup_of(tab)
  begin_pour(tab, from)
  expect problems(tab) == [why] and tab.count(css("#will-hold")) == 0
  tab.click("Pour it")
  expect problems(tab) == [why]
  tab.click("Cancel")
  expect backup_of(tab) == before
}

fn different_years(from: Int, into: Int) -> Text {
  "Those jars are of different harvest years, {from} and {into}. Mixed, some of the seed would go by the wrong age."
}

fn expect_mayflower_listed(tab: BrowserTab) {
  tab.visit("/#jar-3")
  expect figure(tab, "rate")[0] == "57%" and figure(tab, "to-lend")[0] == "None"
  expect tab.texts(css("#variety .badge")) == ["Last safe season"]
}

test "fresh seed can't be mixed with old, so its test leaves another variety on the list" {
  tab = open_empty_library()
  add_jar(tab, "Bean", "Provider", "2018", "40")
  add_jar(tab, "Bean", "Provider", "2026", "600")
  add_jar(tab, "Bean", "Mayflower", "2022", "400")
  expect_refused(tab, 2, different_years(2026, 2018))
  expect_refused(tab, 1, different_years(2018, 2026))
  expect_mayflower_listed(tab)
  tab.visit("/#jar-2")
  log_test(tab, "10", "9")
  expect_mayflower_listed(tab)
}

test "jars that are a year apart can't be mixed, though they tested alike" {
  tab = open_empty_library()
  for year in ["2025", "2026"] {
    add_jar(tab, "Bean", "Provider", year, "200")
    log_test(tab, "20", "19")
  }

  expect_refused(tab, 1, different_years(2025, 2026))
  expect_refused(tab, 2, different_years(2026, 2025))
}

const backup_with_mixed_years = [
  `{"jars":[{"number":1,"label":{"variety":{"crop":"bean","name":"Provider"},"harvest_year":2018,`,
  `"first_count":40,"grower":""},"origin":"donated",`,
  `"entries":[{"day":"2027-03-01","use":{"poured_in":[600,2]}}]},`,
  `{"number":2,"label":{"variety":{"crop":"bean","name":"Provider"},"harvest_year":2026,`,
  `"first_count":600,"grower":""},"origin":"donated",`,
  `"entries":[{"day":"2027-03-01","use":{"poured_out":[600,1]}}]}],`,
  `"next_number":3,"grow_outs":[],"next_grow_out":1}`,
].join("")

test "a backup's pour between years opens with no warning, and can be erased but not made again" {
  tab = open_tab("/")
  offer(tab, backup_with_mixed_years)
  expect tab.count(css(".alert.warning, .alert.danger")) == 0
  tab.click("Restore")
  expect counts(tab) == ["640", "0"] and tab.count(css(".alert.warning, .alert.danger")) == 0
  erase_pour(tab, 1)
  expect counts(tab) == ["40", "600"]
  expect_refused(tab, 2, different_years(2026, 2018))
}

fn too_weak(weaker: Int, likely: Int, stronger: Int, low: Int) -> Text {
  "Jar {weaker}'s seed is too weak to mix with jar {stronger}'s. Its best estimate for next season is {likely}%, and jar {stronger}'s range starts at {low}%. Keep them apart."
}

test "jars that are each within the other's range can be poured either way" {
  tab = open_tested_beans("2024", [(200, 18), (150, 15)])
  pour(tab, 1)
  expect counts(tab) == ["0", "310"]
  tab.click("Undo")
  pour(tab, 2)
  tab.visit("/#jar-1")
  expect figure(tab, "rate")[0] == "88%" and figure(tab, "count") == ["310", "61 held in reserve"]
  expect figure(tab, "to-lend")[0] == "9 packets"
}

test "weak and strong seed can't be mixed either way, even a single seed" {
  (weak, likely, low) = each(((150, 14), 61, 65), ((21, 0), 1, 64))
  tab = open_tested_beans("2024", [(200, 18), weak])
  for from in 1..=2 { expect_refused(tab, from, too_weak(2, likely, 1, low)) }
}

test "a pour can't take its variety off the list to regrow, but can leave it there" {
  tab = open_tested_beans("2023", [(80, 14), (300, 11)])
  expect tab.texts(css("#variety .badge")) == ["Last safe season"]
  why = "That would take the variety off the list to regrow, though its seed would be no better."
  expect_refused(tab, 2, why)
  pour(tab, 1)
  tab.visit("/#jar-2")
  expect figure(tab, "rate")[0] == "59%" and figure(tab, "count") == ["340", "154 held in reserve"]
  expect figure(tab, "to-lend")[0] == "None"
  expect tab.texts(css("#variety .badge")) == ["Last safe season"]
}

// Jar 1 has 40 seeds and jar 2 has 500, with a towel waiting.
fn open_with_towel_waiting() -> BrowserTab {
  tab = open_tested_beans("2024", [(60, 18)])
  add_jar(tab, "Bean", "Provider", "2024", "540")
  log_test(tab, "20", "19", day: "2026-03-01")
  log_test(tab, "20", day: "2027-02-20")
  tab
}

fn count_towel(tab: BrowserTab, sprouted: Str) {
  tab.click("Count jar 2's towel")
  tab.type("Sprouted, of 20", sprouted)
  tab.click("Save the count")
}

test "a jar with a towel waiting is neither poured nor poured into" {
  tab = open_with_towel_waiting()
  why = "Jar 2 has a towel waiting, and its count would go to the wrong seed. Count it first."
  for from in 1..=2 { expect_refused(tab, from, why) }
}

test "a waiting towel that turns out dead keeps the jars apart, and lists the variety" {
  tab = open_with_towel_waiting()
  count_towel(tab, "0")
  for from in 1..=2 { expect_refused(tab, from, too_weak(2, 1, 1, 52)) }
  expect tab.texts(css("#variety .badge")) == ["At risk now"]
}

test "a jar can be poured once its towel is counted as good" {
  tab = open_with_towel_waiting()
  count_towel(tab, "18")
  pour(tab, 2)
  tab.visit("/#jar-1")
  expect figure(tab, "rate")[0] == "88%" and figure(tab, "count") == ["540", "59 held in reserve"]
  expect figure(tab, "to-lend")[0] == "18 packets"
}

test "a jar can be poured once its towel is marked as spoiled" {
  tab = open_with_towel_waiting()
  tab.click("Count jar 2's towel")
  tab.click("The towel spoiled")
  pour(tab, 2)
  expect counts(tab) == ["540", "0"]
}

// 900 seeds were poured into jar 1's 60 today, and its page is showing.
fn open_after_pour() -> BrowserTab {
  tab = open_empty_library()
  for seeds in ["60", "900"] { add_jar(tab, "Bean", "Provider", "2018", seeds) }
  pour(tab, 2)
  tab.visit("/#jar-1")
  tab
}

const before_pour = "That's before seed was poured into this jar, on Mar 1, 2027, so it would count for seed that wasn't on the towel. Erase the pour first."

test "a test can be dated the day of a pour into its jar, but no earlier" {
  tab = open_after_pour()
  before = backup_of(tab)
  for sprouted in ["19", ""] {
    log_test(tab, "20", sprouted, day: "2027-02-28")
    expect problems(tab) == [before_pour]
    tab.click("Cancel")
  }

  expect counts(tab, [1]) == ["960"] and backup_of(tab) == before
  log_test(tab, "20", "19", day: "2027-03-01")
  expect counts(tab, [1]) == ["940"]
}

test "an earlier test is taken once the pour is erased" {
  tab = open_after_pour()
  erase_pour(tab, 1)
  log_test(tab, "20", "19", day: "2027-02-28")
  expect counts(tab) == ["40", "900"]
}

test "an earlier test is still refused when the pour can no longer be erased" {
  tab = open_empty_library()
  for seeds in ["200", "150"] { add_jar(tab, "Bean", "Provider", "2024", seeds) }
  pour(tab, 2)
  remove_jar(tab, 2)
  tab.visit("/#jar-1")
  log_test(tab, "20", day: "2027-02-28")
  expect problems(tab) == [before_pour]
  tab.click("Cancel")

  erase_pour(tab, 1)
  expect tab.is_visible("Jar 2 has been removed, so the pour can't be taken back.")
  expect counts(tab, [1]) == ["350"]
}
