import ../fixtures { date, label, today }

test "returned seed can't be older than its parent, or from a year to come" {
  var library = Library()
  parent = library.add(label(:bean, 2020), today)
  harvest = Harvest { parent, year: 2019, seeds: 300, grower: "" }
  expect library.take_back(harvest, today) fails Refusal.older_than_parent(2020)
  expect library.take_back(Harvest { ..harvest, year: 2028 }, today) fails Refusal.in_the_future
  expect library.take_back(Harvest { ..harvest, parent: 9 }, today) fails Refusal.no_such_jar
}

test "a corrected year stays between the parent's and every child's, and may equal them" {
  var library = three_generations()
  expect library.relabel(2, label(:bean, 2017), today) fails Refusal.older_than_parent(2018)
  expect library.relabel(2, label(:bean, 2024), today) fails Refusal.newer_than_child(4, 2023)
  expect library == three_generations()
  expect library.relabel(2, label(:bean, 2018), today) succeeds
  expect library.relabel(2, label(:bean, 2023), today) succeeds
}

test "a corrected year can't be after the seed came back, or still to come" {
  var library = three_generations()
  expect library.relabel(3, label(:bean, 2027), today) fails Refusal.harvest_after_return(
    date("2026-12-31")
  )
  expect library.relabel(3, label(:bean, 2026), today) succeeds
  expect library.relabel(4, label(:bean, 2028), today) fails Refusal.in_the_future
}

test "a removed jar no longer limits its parent's year or its children's" {
  var library = three_generations()
  library.remove(2)
  expect library.relabel(1, label(:bean, 2021), today) succeeds
  expect library.relabel(3, label(:bean, 2019), today) succeeds
}

test "a library that was saved with seed older than its parent still opens, and can be put right" {
  text = json.encode(three_generations()).replace(`"harvest_year":2020`, `"harvest_year":2010`)
  var library = json.decode<Library>(text)
  expect library.misdated(today) == [1, 2]
  expect library.relabel(1, label(:bean, 2018), today) fails Refusal.newer_than_child(2, 2010)
  library.relabel(2, label(:bean, 2020), today)
  expect library == three_generations() and library.misdated(today).is_empty()
}
