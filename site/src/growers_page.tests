import test_tabs { BrowserTab, css, open_tab, role }
import ./rules/fixtures { today }
import ./rules/older
import ./rules/sample
import ./steps {
  begin_sending, column, correct, figure, later, open_empty_library, problems, remove_jar, send,
  with_growers,
}

with test_tabs

// Each row of the open or the ended grow-outs, without its buttons.
fn rows(tab: BrowserTab, within: Str) -> List<Text> {
  tab.visit("/#growers")
  cells = tab.texts(css("{within} tbody tr > :nth-child(-n+5)"))
  cells.chunks(5).list().map(row => row.join(" | "))
}

fn overdue(tab: BrowserTab) -> Text {
  tab.visit("/#season")
  tab.texts(css("#bench strong"))[3]
}

fn record_failure(tab: BrowserTab, whose: Str, day: Str = "2027-03-01", reason: Str = "") {
  tab.visit("/#growers")
  tab.click("Failed: {whose}")
  tab.type("Failed on", day)
  tab.type("Reason", reason)
  tab.click("Record it")
}

const deons = "Deon | Fish pepper | 45 from jar 5 | 19 | Dec 31, 2027"
const hannahs = "Hannah | Fish pepper | 45 from jar 5 | 19 | Dec 31, 2027"
const marisols = "Marisol | Trail of Tears bean | 60 from jar 1 | Dec 31, 2026 | Returned as jar 16"

test "the sample has Deon's grow-out open and Marisol's ended, even as it was saved before" {
  set_time_limit(120s)
  tab = open_tab("/")
  text = older.older_text(sample.as_of(today).jars)
  match each("new", "saved", "backup") {
    "saved" => tab.store(:local, "seed-jars", `{"library":` + text + "}")
    "backup" => {
      tab.click("Library")
      tab.click(role(:menuitem, "Restore a backup"))
      tab.add_file("backup.json", "application/json", text.bytes)
      tab.drop_files(css("dialog .drop-zone"), ["backup.json"])
      tab.click("Restore")
      expect not tab.is_visible("Start your own")
    }
    else => {}
  }

  expect tab.texts(css("h1")) == ["Regrow 4 varieties in 2027"]
  expect tab.has_text(css("#summary"), "and 3 could be lost")
  expect tab.texts(css("#bench strong"))[2..] == ["181", "0"]
  expect rows(tab, "#growing") == [deons] and rows(tab, "#ended") == [marisols]
}

test "an empty library has no grow-outs, and says so" {
  tab = open_empty_library()
  tab.click("Growers")
  expect tab.is_visible("No seed is out with a grower.")
  expect tab.is_visible("No grow-out has ended yet.")
}

test "parsnips are due a year sooner if the tick is cleared" {
  tab = open_tab("/")
  begin_sending(tab, "Tom", [(12, 250)])
  tab.click("Seeds in its second year")
  tab.click("Send it")
  expect rows(tab, "#growing")
    == [deons, "Tom | Hollow Crown parsnip | 250 from jar 12 | 125 | Dec 31, 2027"]
}

test "a grow-out is overdue from the new year after its last, and stays open" {
  set_time_limit(120s)
  toms = "Tom | Hollow Crown parsnip | 250 from jar 12 | 125 | Dec 31, 2028"
  var tab = open_tab("/")
  send(tab, "Tom", [(12, 250)])

  tab = later(tab, 305)
  expect rows(tab, "#growing") == [deons, toms] and overdue(tab) == "0"
  expect with_growers(tab) == ["Fish", "Hollow Crown"]

  tab = later(tab, 1)
  expect rows(tab, "#growing") == ["{deons} Overdue", toms] and overdue(tab) == "1"
  expect with_growers(tab) == ["Hollow Crown"]

  tab = later(tab, 365)
  expect with_growers(tab) == ["Hollow Crown"]

  tab = later(tab, 1)
  expect rows(tab, "#growing") == ["{deons} Overdue", "{toms} Overdue"] and overdue(tab) == "2"
  expect with_growers(tab).is_empty()
}

test "a variety needs a grower once all of its grow-outs have failed, until one is reopened" {
  set_time_limit(120s)
  tab = open_tab("/")
  send(tab, "Hannah", [(5, 45)])
  tab.click("This season")
  expect tab.texts(css(".grow-out")) == [
    "Deon has seed for 19 plants, due Dec 31, 2027.",
    "Hannah has seed for 19 plants, due Dec 31, 2027.",
  ]

  for (day, problem) in [
    ("2027-02-26", "That's before the grower's last seed was sent, on Feb 27, 2027."),
    ("2027-03-02", "That's still in the future."),
  ] {
    record_failure(tab, "Deon's Fish", day)
    expect problems(tab) == [problem]
    tab.click("Cancel")
  }

  record_failure(tab, "Deon's Fish", reason: "Slugs")
  tab.visit("/#jar-5")
  expect figure(tab, "count")[0] == "95" and with_growers(tab) == ["Fish"]

  record_failure(tab, "Hannah's Fish")
  failed = "Hannah | Fish pepper | 45 from jar 5 | Mar 1, 2027 | Failed"
  expect rows(tab, "#ended")
    == [failed, "Deon | Fish pepper | 45 from jar 5 | Mar 1, 2027 | Failed: Slugs", marisols]
  expect with_growers(tab).is_empty()

  tab.click("Growers")
  tab.click("Reopen: Deon's Fish")
  expect with_growers(tab) == ["Fish"]
  send(tab, "Hannah", [(5, 45)])
  expect rows(tab, "#growing") == [deons, hannahs] and rows(tab, "#ended") == [failed, marisols]
}

test "ended grow-outs go by the day that they ended, and Undo takes an ending back" {
  tab = open_tab("/")
  begin_sending(tab, "Ruby", [(2, 33)])
  tab.type("Sent on", "2026-09-01")
  tab.click("Send it")
  record_failure(tab, "Deon's Fish")
  record_failure(tab, "Ruby's Aunt Ruby's Green", "2026-12-30")
  tab.reload()
  expect column(tab, "#ended", 1) == ["Deon", "Marisol", "Ruby"]
  tab.click("Reopen: Deon's Fish")
  tab.click("Undo")
  expect column(tab, "#ended", 1) == ["Deon", "Marisol", "Ruby"]
}

test "a return ends just its own grow-out, which can't be reopened until its jar has gone" {
  set_time_limit(120s)
  var tab = open_tab("/")
  send(tab, "Hannah", [(5, 45)])
  tab = later(tab, 214)
  tab.visit("/#jar-5")
  expect figure(tab, "rate")[0] == "37%"

  tab.click("Growers")
  tab.click("Returned: Hannah's Fish")
  expect tab.value("Grown by") == "Hannah" and tab.value("Harvest year") == "2027"
  tab.type("Seeds returned", "300")
  tab.click("Shelve it")
  expect tab.texts(css("#provenance"))
    == ["Pepper · jar 17 · harvested 2027 by Hannah · grown from jar 5"]
  expect column(tab, "#log", 1) == ["Returned from jar 5's seed"]

  correct(tab, 17, [("Harvest year", "2026")])
  expect problems(tab) == ["That's before the grower's last seed was sent, on Mar 1, 2027."]
  tab.click("Cancel")
  tab.click("jar 5")
  expect figure(tab, "rate")[0] == "37%"
  tab.click("This season")
  expect tab.texts(css("#regrow h3")).has("Glass Gem")
    and not tab.texts(css("#regrow h3")).has("Fish")

  returned = "Hannah | Fish pepper | 45 from jar 5 | Oct 1, 2027 | Returned as jar 17"
  expect rows(tab, "#growing") == [deons]
  tab.click("Reopen: Hannah's Fish")
  expect tab.is_visible("It can't be reopened while its seed is on the shelf, as jar 17.")
  expect rows(tab, "#ended") == [returned, marisols]

  remove_jar(tab, 17)
  expect rows(tab, "#ended") == ["{returned}, which has been removed", marisols]
  tab.click("Reopen: Hannah's Fish")
  expect rows(tab, "#growing") == [deons, hannahs]
}

test "an ended grow-out goes with its jar, and the jar that came back stays" {
  tab = open_tab("/")
  remove_jar(tab, 1)
  expect tab.count(css("#shelved-1")) == 0 and tab.count(css("#shelved-16")) == 1
  tab.click("Growers")
  expect tab.is_visible("No grow-out has ended yet.")
  tab.click("Undo")
  expect rows(tab, "#ended") == [marisols]
}

test "seed that's sent on August 31 is of the old season, and on September 1 of the new" {
  set_time_limit(120s)
  (day, rubys, placed) = each(
    ("2026-08-31", "18 | Dec 31, 2026 Overdue", "Fish"),
    ("2026-09-01", "16 | Dec 31, 2027", "Aunt Ruby's Green, Fish"),
  )

  tab = open_tab("/")
  begin_sending(tab, "Ruby", [(2, 33)])
  tab.type("Sent on", day)
  tab.click("Send it")
  expect rows(tab, "#growing")
    == ["Ruby | Aunt Ruby's Green tomato | 33 from jar 2 | {rubys}", deons]
  expect with_growers(tab).join(", ") == placed
}

test "a grow-out shows its seeds by jar, and says when it's short" {
  set_time_limit(120s)
  (seeds, plants) = each((20, "25"), (21, "26"), (1, "7 Short: needs 20"))
  tab = open_tab("/")
  send(tab, "Walter", [(1, 20), (16, seeds)])
  expect rows(tab, "#growing") == [
    deons,
    "Walter | Trail of Tears bean | 20 from jar 1, {seeds} from jar 16 | {plants} | Dec 31, 2027",
  ]
}

test "a grow-out that another tab has failed can't be ended again" {
  set_time_limit(120s)
  (tab, other) = (open_tab("/#growers"), open_tab("/#growers", browser: "phone"))
  is_return = each(true, false)
  tab.click(if is_return { "Returned: Deon's Fish" } else { "Failed: Deon's Fish" })
  if is_return { tab.type("Seeds returned", "300") }

  record_failure(other, "Deon's Fish", reason: "Slugs")
  saved = other.stored(:local, "seed-jars")
  tab.store(:local, "seed-jars", saved, is_heard: each(true, false))
  tab.click(if is_return { "Shelve it" } else { "Record it" })
  expect problems(tab) == ["That grow-out has already been ended in another tab."]
  expect tab.stored(:local, "seed-jars") == saved
}
