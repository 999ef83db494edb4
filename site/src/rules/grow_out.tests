import json
import ./crops { Crop }
import ./fixtures { date, label, today }
import ./jar { Seeds }
import ./library { Library, Sending }
import ./refusals { Refusal }

// Jars 1 and 2 are of one bean, and jar 3 is of a pea.
fn shelf() -> Library {
  var library = Library()
  for crop in [Crop.bean, :bean, :pea] { _ = library.add(label(crop, 2024), today) }
  library
}

fn sending(jar: Int, seeds: Seeds, grower: Str = "Ada", day: Str = "2027-03-01") -> Sending {
  Sending { jar, seeds, grower, day: date(day), takes_two_years: false }
}

test "a grow-out is due at the end of its season's year, or a year later if it takes two" {
  (day, takes_two_years, year) = each(
    ("2026-08-31", false, 2026),
    ("2026-09-01", false, 2027),
    ("2026-08-31", true, 2027),
    ("2027-03-01", true, 2028),
  )

  var library = shelf()
  _ = library.send(Sending { ..sending(1, 30, day: day), takes_two_years }, today)
  expect library.grow_outs.map(it => it.due_year()) == [year]
}

test "more seed joins a grow-out only for the same grower, variety and season" {
  var library = shelf()
  expect library.send(sending(1, 30, "Ada O'Neil"), today) == 1
  expect library.send(Sending { ..sending(2, 5, "ada  o’neil"), takes_two_years: true }, today) == 1
  expect library.send(sending(1, 5, "Ada O'Neil", "2026-09-01"), today) == 1
  expect library.grow_outs.map(it => (it.grower, it.due_year())) == [("Ada O'Neil", 2027)]

  expect library.send(sending(1, 5, "Ada"), today) == 2
  expect library.send(sending(3, 5, "Ada O'Neil"), today) == 3
  expect library.send(sending(1, 5, "Ada O'Neil", "2026-08-31"), today) == 4
}

test "a sending that's refused starts nothing" {
  var library = shelf()
  expect library.send(sending(1, 501), today) fails Refusal.too_few_seeds(500)
  expect library.send(sending(1, 5, day: "2027-03-02"), today) fails Refusal.in_the_future
  expect library == shelf()
}

test "the main jar gave the most seeds in all, or has the lowest number on a tie" {
  var library = shelf()
  for (jar, seeds, main) in [(2, 20, 2), (1, 15, 2), (1, 5, 1), (2, 1, 2)] {
    _ = library.send(sending(jar, seeds), today)
    expect library.grow_outs[0].main_jar(library.jars).number == main
  }
}

test "a grow-out follows its main jar to another variety" {
  var library = shelf()
  _ = library.send(sending(1, 20), today)
  _ = library.send(sending(2, 30), today)
  library.relabel(2, label(:pea, 2024), today)
  expect library.send(sending(3, 5), today) == 1 and library.send(sending(1, 5), today) == 2
}

test "a grow-out goes with its last sending, and its number isn't used again" {
  var library = shelf()
  _ = library.send(sending(1, 20), today)
  _ = library.send(sending(2, 30), today)
  library.erase(1, copy library.jars[0].entries[0])
  expect library.grow_outs.size == 1
  library.erase(2, copy library.jars[1].entries[0])
  expect library.grow_outs.is_empty() and library.send(sending(1, 20), today) == 2
}

// Ada has 20 seeds from jar 1 and 30 from jar 2, which were sent in 2026 and 2027.
fn growing() -> Library {
  var library = shelf()
  _ = library.send(sending(1, 20, day: "2027-02-10"), today)
  _ = library.send(sending(2, 30, day: "2026-10-01"), today)
  library
}

const too_early = Refusal.before_last_sending(date("2027-02-10"))

test "a harvest is grown from the main jar, and isn't older than the last sending's year" {
  var library = growing()
  expect library.bring_home(1, 2026, 90, "Bo", today) fails too_early
  expect library.bring_home(1, 2028, 90, "Bo", today) fails Refusal.in_the_future
  expect library == growing()
  expect library.bring_home(1, 2027, 90, "Bo", today) == 4
  expect library.jars[3].origin == :returned(2, today)
  expect library.relabel(4, label(:bean, 2026), today) fails too_early

  library.erase(1, copy library.jars[0].entries[0])
  expect library.relabel(4, label(:bean, 2026), today) succeeds
}

test "a failure is dated from the last sending to today" {
  var library = growing()
  expect library.record_failure(1, date("2027-02-09"), "", today) fails too_early
  expect library.record_failure(1, date("2027-03-02"), "", today) fails Refusal.in_the_future
  expect library.record_failure(1, date(each("2027-02-10", "2027-03-01")), "", today) succeeds
}

test "a grow-out is never ended twice" {
  var library = growing()
  if each(true, false) {
    library.record_failure(1, today, "Slugs", today)
  } else {
    _ = library.bring_home(1, 2027, 90, "Ada", today)
  }

  expect library.record_failure(1, today, "", today) fails Refusal.already_ended
  expect library.bring_home(1, 2027, 90, "Ada", today) fails Refusal.already_ended
}

test "a grow-out can be reopened once its returned jar has gone, which doesn't reopen it" {
  var library = growing()
  expect library.reopen(1) fails Refusal.already_open
  _ = library.bring_home(1, 2027, 90, "Ada", today)
  expect library.reopen(1) fails Refusal.returned_jar_is_shelved(4)
  library.remove(4)
  expect not library.grow_outs[0].is_open()
  library.reopen(1)
  expect library.grow_outs == growing().grow_outs
}

test "seed doesn't join an ended grow-out, and joins the newer of two that are open" {
  var library = growing()
  library.record_failure(1, today, "", today)
  expect library.send(sending(1, 5), today) == 2
  library.reopen(1)
  expect library.send(sending(1, 5), today) == 2
}

test "of two equal sendings, the one that's erased leaves its own grow-out" {
  var library = shelf()
  library.record_failure(library.send(sending(1, 45), today), today, "", today)
  _ = library.send(sending(1, 45), today)
  position = each(0, 1)
  library.erase(1, copy library.jars[0].entries[position])
  expect library.grow_outs.map(it => it.is_open()) == [position == 0]
}

test "a jar can be removed once its grow-outs have ended, and each goes with its last jar" {
  var library = growing()
  _ = library.send(sending(1, 5, "Bo"), today)
  expect library.remove(1) fails Refusal.with_growers(["Ada", "Bo"])
  for number in [1, 2] { library.record_failure(number, today, "", today) }
  library.remove(1)
  expect library.grow_outs.map(it => it.grower) == ["Ada"]
}

test "saved text is refused if a jar ends two grow-outs, or has a number that's still to be given" {
  var library = growing()
  _ = library.send(sending(1, 5, "Bo"), today)
  for number in [1, 2] { _ = library.bring_home(number, 2027, 90, "", today) }
  text = json.encode(library)
  expect json.try_decode<Library>(text) == library
  expect json.try_decode<Library>(
    text.replace(`"returned":[5,`, each(`"returned":[4,`, `"returned":[6,`))
  ) is none
}

test "a backup whose harvest is before its last sending opens, and is listed to be corrected" {
  var library = growing()
  _ = library.bring_home(1, 2027, 90, "Ada", today)
  text = json.encode(library).replace(`"harvest_year":2027`, `"harvest_year":2026`)
  expect json.decode<Library>(text).misdated(today) == [4]
}
