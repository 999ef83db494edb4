import ../fixtures { label, today }

fn named(name: crops.Name, crop: crops.Crop) -> Label {
  Label { ..label(crop, 2024), variety: Variety { crop, name } }
}

test "a variety keeps one spelling within its crop" {
  var library = Library()
  _ = library.add(named("Black Beauty", :eggplant), today)
  _ = library.add(named("BLACK beauty", :eggplant), today)
  _ = library.add(named("black beauty", :squash), today)
  names = library.jars.map(shelved => shelved.label.variety.name)
  expect names == ["Black Beauty", "Black Beauty", "black beauty"]

  library.relabel(3, named("Black Beauty", :squash), today)
  expect library.jar(3)?.label.variety.name == "Black Beauty"

  library.relabel(3, named("black BEAUTY", :eggplant), today)
  expect library.jar(3)?.label.variety == library.jar(1)?.label.variety
}

// Each is one part of a name, as different keyboards would type it or a paste would bring it.
table Part   | forms: List<Text> {
  ruby       | ["Ruby", "ruby", "RUBY"]
  plural     | ["s", "S", "s"]
  accented   | ["é", "e\u{301}", "É"]
  apostrophe | ["'", "’", "‘"]
  quote      | ["\"", "“", "”"]
  dash       | ["-", "–", "—"]
  gap        | [" x", "  x", "\u{a0}x"]
}

type Form = Int where 0 <= it <= 2

fn typed(parts: [(Part, Form)]) -> Label {
  named("A" + parts.map(((part, form)) => copy part.forms[form]).join(""), :bean)
}

test "names are one variety just when they read the same, whether shelved or corrected" (
  parts: List<(Part, Form, Form)>,
  extra: Part?,
) {
  first = typed(parts.map(it => (it.0, it.1)))
  var retyped = parts.map(it => (it.0, it.2))
  if extra is some(part) { retyped.push((part, 0)) }

  var library = Library()
  for written in [first, typed(retyped), label(:pea, 2024)] { _ = library.add(written, today) }
  library.relabel(3, typed(retyped), today)
  for later in library.jars[1..] {
    expect (later.label.variety == first.variety) == (extra is none)
  }
}

test "a library that was saved with returned seed in another variety still opens, and can be put right" {
  var library = three_generations()
  corn = named("Glass Gem", :corn)
  library.relabel(4, corn, today)
  _ = library.add(corn, today)

  var saved = json.decode<Library>(json.encode(library))
  expect saved == library and saved.misdated(today).is_empty()
  expect saved.relabel(4, Label { ..named("glass gem", :corn), grower: "Ada" }, today) succeeds
  expect saved.relabel(4, named("TEST", :bean), today) succeeds
  expect saved.relabel(4, corn, today) fails Refusal.unlike_parent(2, Variety {
    crop: :bean,
    name: "Test",
  })
}
