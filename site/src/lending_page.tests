import test_tabs { BrowserTab, css, open_tab }
import ./steps { add_jar, column, figure, log_test, open_empty_library, problems }

with test_tabs

test "the list gives each jar's packets, and the heading adds them up" {
  tab = open_tab("/#lending")
  packets = column(tab, "#offers", 4).filter_map(text => text.to_int())
  expect packets.size > 5 and tab.texts(css("h1")) == ["{packets.sum()} packets to lend"]
  for name in ["Glass Gem", "Aunt Ruby's Green", "Mayflower"] {
    expect not tab.texts(css("#offers tbody a")).has(name)
  }

  tab.type("Find a variety", "squash")
  expect tab.texts(css("#offers tbody tr > *"))[1..5] == ["79%", "15", "3", "59 of 120"]
}

test "lending all that's suggested leaves the reserve and the next test" {
  tab = open_tab("/#lending")
  tab.click("Lend from jar 4")
  expect tab.is_visible(
    "It can spare 3 packets of 15. At 79%, each should give about 11 seedlings."
  )
  tab.type("Packets", "3")
  tab.type("Borrower", "Ada")
  tab.type("Lent on", "2027-02-20")
  expect tab.count(css("dialog .warning")) == 0
  tab.double_click("Log the loan")
  expect not tab.texts(css("#offers tbody a")).has("Long Island Cheese")

  tab.visit("/#jar-4")
  expect figure(tab, "count") == ["75", "59 held in reserve"]
  expect figure(tab, "next-test") == ["Due now", "With 10 seeds"]
  expect column(tab, "#log", 1)[0] == "Lent 3 packets of 15 to Ada"
  expect column(tab, "#log", 2)[0] == "Feb 20, 2027"
}

test "a loan from the reserve needs a tick, and needs it again if it grows" {
  tab = open_tab("/#jar-4")
  tab.click("Lend")
  tab.type("Seeds in each", "62")
  tab.click("Log the loan")
  expect problems(tab) == ["Lend less, or tick the box."]
  tab.click("Take 1 seed from the reserve anyway")
  tab.type("Seeds in each", "70")
  tab.click("Log the loan")
  expect problems(tab) == ["Lend less, or tick the box."]
  tab.click("Take 9 seeds from the reserve anyway")
  tab.click("Log the loan")
  expect figure(tab, "count") == ["50", "50 held in reserve"]
  expect tab.texts(css("#variety .badge")) == ["Last safe season"]
}

test "a loan that another tab has made unsafe isn't logged unawares" {
  tabs = [open_tab("/#jar-4"), open_tab("/#jar-4")]
  for tab in tabs {
    tab.click("Lend")
    tab.type("Packets", "3")
  }

  for tab in tabs { tab.click("Log the loan") }
  expect problems(tabs[1]) == ["Lend less, or tick the box."]
  expect tabs[1].is_visible("Take 29 seeds from the reserve anyway")
}

test "nothing is filled in for a jar with none to spare, and a huge loan is refused" {
  tab = open_tab("/#jar-13")
  tab.click("Lend")
  expect tab.value("Packets") == "" and tab.has_text(css("dialog"), "better sent to a grower")
  tab.type("Packets", "1000000")
  tab.type("Seeds in each", "1000000")
  tab.click("Log the loan")
  expect problems(tab) == ["The jar has only 300 seeds."]
}

test "a jar that's too weak to lend says so, and its form fills nothing in" {
  tab = open_tab("/#jar-1")
  expect figure(tab, "to-lend") == ["None", "Too weak below 40%"]
  tab.click("Lend")
  expect tab.is_visible("At 34%, this seed is too weak to lend.")
  expect tab.value("Packets") == "" and tab.value("Seeds in each") == ""
}

test "a loan needs its packets and their size" {
  (packets, size, problem) =
    each(("", "15", "Give the number of packets."), ("1", "", "Give the seeds in a packet."))

  tab = open_tab("/#jar-4")
  tab.click("Lend")
  tab.type("Packets", packets)
  tab.type("Seeds in each", size)
  tab.click("Log the loan")
  expect problems(tab) == [problem]
  tab.click("Cancel")
  expect figure(tab, "count")[0] == "120" and tab.is_disabled("Undo")
}

test "an empty library has nothing to lend" {
  tab = open_empty_library()
  tab.click("Lending")
  expect tab.is_visible("0 packets to lend") and tab.is_visible("No jar has a packet to spare.")
}

// What a jar's page says that it holds, and can lend.
fn division(tab: BrowserTab, number: Int) -> List<Text> {
  tab.visit("/#jar-{number}")
  [figure(tab, "count")[1]] + figure(tab, "to-lend")
}

// Jar 1 has 3,000 beans at 60%, and jar 2 has 80 fresh ones that nobody has tested.
fn open_old_and_fresh_beans(is_returned: Bool = true) -> BrowserTab {
  tab = open_empty_library()
  add_jar(tab, "Bean", "Borlotti", "2021", "3020")
  log_test(tab, "20", sprouted: "12")
  if is_returned {
    tab.click("Seed returned")
    tab.type("Seeds returned", "80")
    tab.click("Shelve it")
  } else {
    add_jar(tab, "Bean", "Borlotti", "2026", "80")
  }

  tab
}

test "uncounted seed takes a variety off the list, but doesn't free the old jar" {
  set_time_limit(120s)
  tab = open_old_and_fresh_beans(is_returned: each(true, false))
  expect figure(tab, "count") == ["80", "65 held in reserve"]
  expect figure(tab, "next-test") == ["Due now", "With 10 seeds"]
  tab.click("This season")
  expect tab.texts(css("h1")) == ["Nothing has to be regrown in 2027"]

  expect division(tab, 1) == ["125 held in reserve", "None", "Waiting for jar 2"]
  expect figure(tab, "count")[0] == "3,000" and figure(tab, "rate")[0] == "60%"
  expect tab.texts(css("#waiting a")) == ["jar 2"]

  tab.click("Lend")
  expect tab.has_text(css("dialog"), "waiting for jar 2 to be counted")
  tab.type("Packets", "1")
  tab.type("Seeds in each", "2876")
  tab.click("Log the loan")
  expect problems(tab) == ["Lend less, or tick the box."]
  tab.type("Seeds in each", "2875")
  tab.click("Log the loan")
  expect figure(tab, "count") == ["125", "125 held in reserve"]
}

test "a towel that's waiting or spoiled isn't a count" {
  tab = open_old_and_fresh_beans()
  log_test(tab, "10")
  expect division(tab, 1) == ["125 held in reserve", "None", "Waiting for jar 2"]
  tab.visit("/#tests")
  tab.click("Count jar 2's towel")
  tab.click("The towel spoiled")
  expect division(tab, 1) == ["125 held in reserve", "None", "Waiting for jar 2"]
}

test "a good count frees the old jar" {
  tab = open_old_and_fresh_beans()
  log_test(tab, "10", sprouted: "10")
  expect figure(tab, "count") == ["70", "50 held in reserve"]
  expect division(tab, 1) == ["0 held in reserve", "85 packets", "35 seeds in each"]
  expect tab.count(css("#waiting")) == 0
}

test "a dead harvest leaves the old jar held, and its variety on the list" {
  tab = open_old_and_fresh_beans()
  log_test(tab, "10", sprouted: "0")
  expect division(tab, 1) == ["125 held in reserve", "None", "Kept for growers"]
  tab.click("This season")
  expect tab.texts(css("#regrow h3")) == ["Borlotti"]
}

test "a jar that could lend by itself lends no more until fresh seed is counted" {
  tab = open_empty_library()
  add_jar(tab, "Bean", "Borlotti", "2023", "520")
  log_test(tab, "20", sprouted: "17")
  expect division(tab, 1) == ["67 held in reserve", "16 packets", "25 seeds in each"]
  add_jar(tab, "Bean", "Borlotti", "2026", "80")
  expect division(tab, 1) == ["67 held in reserve", "16 packets", "25 seeds in each"]
  tab.click(css("#waiting a", text: "jar 2"))
  log_test(tab, "10", sprouted: "10")
  expect division(tab, 1) == ["0 held in reserve", "19 packets", "25 seeds in each"]
}

test "two uncounted jars each hold a whole reserve" {
  tab = open_empty_library()
  for _ in 0..2 { add_jar(tab, "Bean", "Borlotti", "2026", "300") }
  for number in [1, 2] {
    expect division(tab, number) == ["68 held in reserve", "8 packets", "25 seeds in each"]
    expect figure(tab, "next-test") == ["Due now", "With 20 seeds"]

    // Jar 1 would have held the reserve in any case.
    expect tab.count(css("#waiting")) == number - 1
  }
}

test "the sample has 181 packets to lend" {
  expect open_tab("/#lending").texts(css("h1")) == ["181 packets to lend"]
}
