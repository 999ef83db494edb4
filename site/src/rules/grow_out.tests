import ./crops { Crop, Name }
import ./fixtures { date, label, today }
import ./jar { Label, Refusal, Seeds }
import ./library { Library, Sending }

// Jars 1 and 2 are of one bean, and jar 3 is of a pea.
fn shelf() -> Library {
  var library = Library()
  for crop in [Crop.bean, :bean, :pea] { _ = library.add(label(crop, 2024), today) }
  library
}

fn sending(jar: Int, seeds: Seeds, grower: Str = "Ada", day: Str = "2027-03-01") -> Sending {
  Sending { jar, seeds, grower, day: date(day), takes_two_years: false }
}

test "a grow-out is due at the end of its season's year, or a year later if it takes two" {
  (day, takes_two_years, year) = each(
    ("2026-08-31", false, 2026),
    ("2026-09-01", false, 2027),
    ("2026-08-31", true, 2027),
    ("2027-03-01", true, 2028),
  )

  var library = shelf()
  _ = library.send(Sending { ..sending(1, 30, day: day), takes_two_years }, today)
  expect library.grow_outs.map(it => it.due_year()) == [year]
}

test "more seed joins a grow-out only for the same grower, variety and season" {
  var library = shelf()
  expect library.send(sending(1, 30, "Ada O'Neil"), today) == 1
  expect library.send(Sending { ..sending(2, 5, "ada  o’neil"), takes_two_years: true }, today) == 1
  expect library.send(sending(1, 5, "Ada O'Neil", "2026-09-01"), today) == 1
  expect library.grow_outs.map(it => (it.grower, it.due_year())) == [("Ada O'Neil", 2027)]

  expect library.send(sending(1, 5, "Ada"), today) == 2
  expect library.send(sending(3, 5, "Ada O'Neil"), today) == 3
  expect library.send(sending(1, 5, "Ada O'Neil", "2026-08-31"), today) == 4
}

test "a sending that's refused starts nothing" {
  var library = shelf()
  expect library.send(sending(1, 501), today) fails Refusal.too_few_seeds(500)
  expect library.send(sending(1, 5, day: "2027-03-02"), today) fails Refusal.in_the_future
  expect library == shelf()
}

test "the main jar gave the most seeds in all, or has the lowest number on a tie" {
  var library = shelf()
  for (jar, seeds, main) in [(2, 20, 2), (1, 15, 2), (1, 5, 1), (2, 1, 2)] {
    _ = library.send(sending(jar, seeds), today)
    expect library.grow_outs[0].main_jar(library.jars).number == main
  }
}

test "a grow-out follows its main jar to another variety" {
  var library = shelf()
  _ = library.send(sending(1, 20), today)
  _ = library.send(sending(2, 30), today)
  library.relabel(2, label(:pea, 2024), today)
  expect library.send(sending(3, 5), today) == 1 and library.send(sending(1, 5), today) == 2
}

test "a grow-out goes with its last sending, and its number isn't used again" {
  var library = shelf()
  _ = library.send(sending(1, 20), today)
  _ = library.send(sending(2, 30), today)
  library.erase(1, copy library.jars[0].entries[0])
  expect library.grow_outs.size == 1
  library.erase(2, copy library.jars[1].entries[0])
  expect library.grow_outs.is_empty() and library.send(sending(1, 20), today) == 2
}
