import ./fixtures { counted, date, label, today }

test "returned seed gets a jar of its own, and the old jar is left alone" {
  var library = Library()
  parent = library.add(label(:bean, 2020), today)
  library.log(parent, counted("2026-02-01", 9), today)
  before = library.jar(parent)

  number = library.take_back(Harvest { parent, year: 2026, seeds: 300, grower: "Ada" }, today)
  expect number == 2 and library.jar(parent) == before
  expect library.jar(2)?.label == Label { ..label(:bean, 2026, seeds: 300), grower: "Ada" }
  expect library.jar(2)?.entries == some([])
}

test "a removed jar's number isn't used again" {
  var library = Library()
  library.remove(library.add(label(:pea, 2024), today))
  expect library.add(label(:pea, 2024), today) == 2
  expect library.log(1, counted("2026-02-01", 9), today) fails Refusal.no_such_jar
}

// Jar 1 is of 2018. Jar 2 was grown from it in 2020, and jars 3 and 4 from that in 2025 and 2023.
fn three_generations() -> Library {
  var library = Library()
  _ = library.add(label(:bean, 2018), today)
  harvest = Harvest { parent: 1, year: 2020, seeds: 500, grower: "" }
  _ = library.take_back(harvest, today)
  _ = library.take_back(Harvest { ..harvest, parent: 2, year: 2025 }, date("2026-12-31"))
  _ = library.take_back(Harvest { ..harvest, parent: 2, year: 2023 }, today)
  library
}
