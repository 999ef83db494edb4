import ../fixtures { counted, label, today }

test "returned seed gets a jar of its own, and the old jar is left alone" {
  var library = Library()
  parent = library.add(label(:bean, 2020), today)
  library.log(parent, counted("2026-02-01", 9), today)
  before = library.jar(parent)

  number = library.take_back(Harvest { parent, year: 2026, seeds: 300, grower: "Ada" }, today)
  expect number == 2 and library.jar(parent) == before
  expect library.jar(2)?.label == Label { ..label(:bean, 2026, seeds: 300), grower: "Ada" }
  expect library.jar(2)?.entries == some([])
}

test "a removed jar's number isn't used again" {
  var library = Library()
  library.remove(library.add(label(:pea, 2024), today))
  expect library.add(label(:pea, 2024), today) == 2
  expect library.log(1, counted("2026-02-01", 9), today) fails Refusal.no_such_jar
}
