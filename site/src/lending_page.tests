import test_tabs { css, open_tab }
import ./steps { column, figure, open_empty_library, problems }

with test_tabs

test "the list gives each jar's packets, and the heading adds them up" {
  tab = open_tab("/#lending")
  packets = column(tab, "#offers", 4).filter_map(text => text.to_int())
  expect packets.size > 5 and tab.texts(css("h1")) == ["{packets.sum()} packets to lend"]
  for name in ["Glass Gem", "Aunt Ruby's Green", "Mayflower"] {
    expect not tab.texts(css("#offers tbody a")).has(name)
  }

  tab.type("Find a variety", "squash")
  expect tab.texts(css("#offers tbody tr > *"))[1..5] == ["79%", "15", "3", "59 of 120"]
}

test "lending all that's suggested leaves the reserve and the next test" {
  tab = open_tab("/#lending")
  tab.click("Lend from jar 4")
  expect tab.is_visible(
    "It can spare 3 packets of 15. At 79%, each should give about 11 seedlings."
  )
  tab.type("Packets", "3")
  tab.type("Borrower", "Ada")
  tab.type("Lent on", "2027-02-20")
  expect tab.count(css("dialog .warning")) == 0
  tab.double_click("Log the loan")
  expect not tab.texts(css("#offers tbody a")).has("Long Island Cheese")

  tab.visit("/#jar-4")
  expect figure(tab, "count") == ["75", "59 held in reserve"]
  expect figure(tab, "next-test") == ["Due now", "With 10 seeds"]
  expect column(tab, "#log", 1)[0] == "Lent 3 packets of 15 to Ada"
  expect column(tab, "#log", 2)[0] == "Feb 20, 2027"
}

test "a loan from the reserve needs a tick, and needs it again if it grows" {
  tab = open_tab("/#jar-4")
  tab.click("Lend")
  tab.type("Seeds in each", "62")
  tab.click("Log the loan")
  expect problems(tab) == ["Lend less, or tick the box."]
  tab.click("Take 1 seed from the reserve anyway")
  tab.type("Seeds in each", "70")
  tab.click("Log the loan")
  expect problems(tab) == ["Lend less, or tick the box."]
  tab.click("Take 9 seeds from the reserve anyway")
  tab.click("Log the loan")
  expect figure(tab, "count") == ["50", "50 held in reserve"]
  expect tab.texts(css("#variety .badge")) == ["Last safe season"]
}

test "a loan that another tab has made unsafe isn't logged unawares" {
  tabs = [open_tab("/#jar-4"), open_tab("/#jar-4")]
  for tab in tabs {
    tab.click("Lend")
    tab.type("Packets", "3")
  }

  for tab in tabs { tab.click("Log the loan") }
  expect problems(tabs[1]) == ["Lend less, or tick the box."]
  expect tabs[1].is_visible("Take 29 seeds from the reserve anyway")
}

test "nothing is filled in for a jar with none to spare, and a huge loan is refused" {
  tab = open_tab("/#jar-13")
  tab.click("Lend")
  expect tab.value("Packets") == "" and tab.has_text(css("dialog"), "better sent to a grower")
  tab.type("Packets", "1000000")
  tab.type("Seeds in each", "1000000")
  tab.click("Log the loan")
  expect problems(tab) == ["The jar has only 300 seeds."]
}

test "an empty library has nothing to lend" {
  tab = open_empty_library()
  tab.click("Lending")
  expect tab.is_visible("0 packets to lend") and tab.is_visible("No jar has a packet to spare.")
}
