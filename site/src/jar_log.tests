import test_tabs { css, in_row, open_tab, wait }
import ./steps { choose_for_jar, column, figure, problems }

with test_tabs

test "the log accounts for every seed, newest first" {
  tab = open_tab("/#jar-5")
  expect column(tab, "#log", 1) == [
    "Sent to Deon to regrow",
    "Test: 12 of 20 sprouted",
    "Lent 5 packets of 15 to Seed swap",
    "Test: 18 of 20 sprouted",
    "Shelved",
  ]
  expect column(tab, "#log", 2)[..2] == ["Feb 27, 2027", "Feb 15, 2026"]
  expect column(tab, "#log", 3) == ["−45", "−20", "−75", "−20", "+300"]
  expect column(tab, "#log", 4) == ["140", "185", "205", "280", "300"]
}

test "erasing an entry gives back its seeds" {
  tab = open_tab("/#jar-5")
  tab.click(in_row("Lent 5 packets of 15 to Seed swap", "Erase"))
  expect column(tab, "#log", 4) == ["215", "260", "280", "300"]
  expect figure(tab, "count")[0] == "215"
}

test "a double click on Erase takes one entry" {
  tab = open_tab("/#jar-5")
  tab.double_click(in_row("Sent to Deon to regrow", "Erase"))
  expect column(tab, "#log", 4) == ["185", "205", "280", "300"]
  wait(1s)
  tab.double_click(in_row("Lent 5 packets of 15 to Seed swap", "Erase"))
  expect column(tab, "#log", 4) == ["260", "280", "300"]
}

test "a jar can be emptied, but not overdrawn" {
  tab = open_tab("/#jar-5")
  choose_for_jar(tab, "Throw seed away")
  tab.type("Seeds", "141")
  tab.click("Take them out")
  expect problems(tab) == ["The jar has only 140 seeds."]
  tab.type("Seeds", "140")
  tab.click("Take them out")
  expect figure(tab, "to-lend") == ["None", "The jar is empty"]
  expect tab.texts(css("#variety .badge")) == ["No seed left"]
}

test "two tabs can't both take the last seeds" {
  tabs = [open_tab("/#jar-5"), open_tab("/#jar-5")]
  for tab in tabs {
    choose_for_jar(tab, "Throw seed away")
    tab.type("Seeds", "100")
  }

  for tab in tabs { tab.click("Take them out") }
  expect problems(tabs[1]) == ["The jar has only 40 seeds."]
  expect figure(tabs[0], "count")[0] == "40"
}
