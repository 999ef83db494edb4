import ./crops
import ./fixtures { counted, date, label, today }

fn named(name: crops.Name, crop: crops.Crop) -> Label {
  Label { ..label(crop, 2024), variety: Variety { crop, name } }
}

test "returned seed gets a jar of its own, and the old jar is left alone" {
  var library = Library()
  parent = library.add(label(:bean, 2020), today)
  library.log(parent, counted("2026-02-01", 9), today)
  before = library.jar(parent)

  number = library.take_back(Harvest { parent, year: 2026, seeds: 300, grower: "Ada" }, today)
  expect number == 2 and library.jar(parent) == before
  expect library.jar(2)?.label == Label { ..label(:bean, 2026, seeds: 300), grower: "Ada" }
  expect library.jar(2)?.entries == some([])
}

test "returned seed can't be older than its parent, or from a year to come" {
  var library = Library()
  parent = library.add(label(:bean, 2020), today)
  harvest = Harvest { parent, year: 2019, seeds: 300, grower: "" }
  expect library.take_back(harvest, today) fails Refusal.older_than_parent(2020)
  expect library.take_back(Harvest { ..harvest, year: 2028 }, today) fails Refusal.in_the_future
  expect library.take_back(Harvest { ..harvest, parent: 9 }, today) fails Refusal.no_such_jar
}

// Jar 1 is of 2018. Jar 2 was grown from it in 2020, and jars 3 and 4 from that in 2025 and 2023.
fn three_generations() -> Library {
  var library = Library()
  _ = library.add(label(:bean, 2018), today)
  harvest = Harvest { parent: 1, year: 2020, seeds: 500, grower: "" }
  _ = library.take_back(harvest, today)
  _ = library.take_back(Harvest { ..harvest, parent: 2, year: 2025 }, date("2026-12-31"))
  _ = library.take_back(Harvest { ..harvest, parent: 2, year: 2023 }, today)
  library
}

test "a corrected year stays between the parent's and every child's, and may equal them" {
  var library = three_generations()
  expect library.relabel(2, label(:bean, 2017), today) fails Refusal.older_than_parent(2018)
  expect library.relabel(2, label(:bean, 2024), today) fails Refusal.newer_than_child(4, 2023)
  expect library == three_generations()
  expect library.relabel(2, label(:bean, 2018), today) succeeds
  expect library.relabel(2, label(:bean, 2023), today) succeeds
}

test "a corrected year can't be after the seed came back, or still to come" {
  var library = three_generations()
  expect library.relabel(3, label(:bean, 2027), today) fails Refusal.harvest_after_return(
    date("2026-12-31")
  )
  expect library.relabel(3, label(:bean, 2026), today) succeeds
  expect library.relabel(4, label(:bean, 2028), today) fails Refusal.in_the_future
}

test "a removed jar no longer limits its parent's year or its children's" {
  var library = three_generations()
  library.remove(2)
  expect library.relabel(1, label(:bean, 2021), today) succeeds
  expect library.relabel(3, label(:bean, 2019), today) succeeds
}

test "a library that was saved with seed older than its parent still opens, and can be put right" {
  text = json.encode(three_generations()).replace(`"harvest_year":2020`, `"harvest_year":2010`)
  var library = json.decode<Library>(text)
  expect library.misdated(today) == [1, 2]
  expect library.relabel(1, label(:bean, 2018), today) fails Refusal.newer_than_child(2, 2010)
  library.relabel(2, label(:bean, 2020), today)
  expect library == three_generations() and library.misdated(today).is_empty()
}

test "a library that was saved with returned seed in another variety still opens, and can be put right" {
  var library = three_generations()
  corn = named("Glass Gem", :corn)
  library.relabel(4, corn, today)
  _ = library.add(corn, today)

  var saved = json.decode<Library>(json.encode(library))
  expect saved == library and saved.misdated(today).is_empty()
  expect saved.relabel(4, Label { ..named("glass gem", :corn), grower: "Ada" }, today) succeeds
  expect saved.relabel(4, named("TEST", :bean), today) succeeds
  expect saved.relabel(4, corn, today) fails Refusal.unlike_parent(2, Variety {
    crop: :bean,
    name: "Test",
  })
}

test "a variety keeps one spelling within its crop" {
  var library = Library()
  _ = library.add(named("Black Beauty", :eggplant), today)
  _ = library.add(named("BLACK beauty", :eggplant), today)
  _ = library.add(named("black beauty", :squash), today)
  names = library.jars.map(shelved => shelved.label.variety.name)
  expect names == ["Black Beauty", "Black Beauty", "black beauty"]

  library.relabel(3, named("Black Beauty", :squash), today)
  expect library.jar(3)?.label.variety.name == "Black Beauty"

  library.relabel(3, named("black BEAUTY", :eggplant), today)
  expect library.jar(3)?.label.variety == library.jar(1)?.label.variety
}

// Each is one part of a name, as different keyboards would type it or a paste would bring it.
table Part   | forms: List<Text> {
  ruby       | ["Ruby", "ruby", "RUBY"]
  plural     | ["s", "S", "s"]
  accented   | ["é", "e\u{301}", "É"]
  apostrophe | ["'", "’", "‘"]
  quote      | ["\"", "“", "”"]
  dash       | ["-", "–", "—"]
  gap        | [" x", "  x", "\u{a0}x"]
}

type Form = Int where 0 <= it <= 2

fn typed(parts: [(Part, Form)]) -> Label {
  named("A" + parts.map(((part, form)) => copy part.forms[form]).join(""), :bean)
}

test "names are one variety just when they read the same, whether shelved or corrected" (
  parts: List<(Part, Form, Form)>,
  extra: Part?,
) {
  first = typed(parts.map(it => (it.0, it.1)))
  var retyped = parts.map(it => (it.0, it.2))
  if extra is some(part) { retyped.push((part, 0)) }

  var library = Library()
  for written in [first, typed(retyped), label(:pea, 2024)] { _ = library.add(written, today) }
  library.relabel(3, typed(retyped), today)
  for later in library.jars[1..] {
    expect (later.label.variety == first.variety) == (extra is none)
  }
}

test "a removed jar's number isn't used again" {
  var library = Library()
  library.remove(library.add(label(:pea, 2024), today))
  expect library.add(label(:pea, 2024), today) == 2
  expect library.log(1, counted("2026-02-01", 9), today) fails Refusal.no_such_jar
}

test "saved text is refused if two jars have one number" {
  var library = Library()
  _ = library.add(label(:pea, 2024), today)
  _ = library.add(label(:pea, 2024), today)
  text = json.encode(library)
  expect json.try_decode<Library>(text) == library
  expect json.try_decode<Library>(text.replace(`"number":2`, `"number":1`)) is none
}

// People keep their backups for years, so this text has every part of the format and mustn't
// change.
const backup = [
  `{"jars":[{"number":2,"label":{"variety":{"crop":"bean","name":"Borlotti"},`,
  `"harvest_year":2021,"first_count":600,"grower":"Walter"},"origin":"donated","entries":[`,
  `{"day":"2022-02-15","use":{"tested":{"sown":20,"outcome":{"sprouted":19}}}},`,
  `{"day":"2023-02-15","use":{"tested":{"sown":10,"outcome":"spoiled"}}},`,
  `{"day":"2024-02-15","use":{"lent":[4,25,"Ada"]}},`,
  `{"day":"2025-02-15","use":{"discarded":7}},`,
  `{"day":"2026-02-15","use":{"sent_to_regrow":[60,"Bo"]}}]},`,
  `{"number":5,"label":{"variety":{"crop":"bean","name":"Borlotti"},`,
  `"harvest_year":2026,"first_count":800,"grower":"Bo"},"origin":{"returned":[2,"2026-12-31"]},`,
  `"entries":[{"day":"2027-02-25","use":{"tested":{"sown":20,"outcome":"waiting"}}}]}],`,
  `"next_number":7}`,
].join("")

// The same library, as it's written now that it has grow-outs.
const backup_with_grow_outs = backup
  .replace(`[60,"Bo"]}`, `[60,"Bo"]},"grow_out":1`)
  .replace(
    `"next_number":7`,
    [
      `"next_number":7,"grow_outs":[{"number":1,"grower":"Bo","season":2026,`,
      `"takes_two_years":false,"ending":{"returned":[5,"2026-12-31"]}}],"next_grow_out":2`,
    ].join(""),
  )

test "a backup that was made in 2027 still opens, and is written back with only its grow-outs added" {
  library = json.decode<Library>(each(backup, backup_with_grow_outs))
  expect library.jars.map(shelved => (shelved.number, shelved.seeds())) == [(2, 403), (5, 780)]
  expect json.encode(library) == backup_with_grow_outs
}

test "a backup's failed grow-out still opens, and is written back the same" {
  text =
    backup_with_grow_outs.replace(`"returned":[5,"2026-12-31"]`, `"failed":["2026-07-01","Slugs"]`)
  library = json.decode<Library>(text)
  expect library.grow_outs[0].ending == some(:failed(date("2026-07-01"), "Slugs"))
  expect json.encode(library) == text
}

test "saved text is refused if a sending is in no grow-out, or a grow-out has no sending" {
  spare = `{"number":0,"grower":"Al","season":2026,"takes_two_years":false}`
  (from, to) = each(
    (`,"grow_out":1`, ""),
    (`"grow_out":1`, `"grow_out":0`),
    (`"grow_outs":[`, `"grow_outs":[` + spare + ","),
    (`"grow_outs":[`, `"grow_outs":[` + spare.replace(":0", ":1") + ","),
    (`"next_grow_out":2`, `"next_grow_out":1`),
  )

  expect json.try_decode<Library>(backup_with_grow_outs.replace(from, to)) is none
}
