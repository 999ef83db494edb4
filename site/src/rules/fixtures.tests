// Short ways to write the jars and dates that tests need.
import time { Date }
import ./crops { Crop, Variety }
import ./jar { Entry, HarvestYear, Jar, Label, Origin, Seeds, Towel, TowelSize }

// Page tests start on this day too.
pub const today = date("2027-03-01")

pub fn date(text: Str) -> Date { Date.parse(text) else panic("not a date") }

pub fn label(crop: Crop, harvest_year: HarvestYear, seeds: Seeds = 500) -> Label {
  Label { variety: Variety { crop, name: "Test" }, harvest_year, first_count: seeds, grower: "" }
}

pub fn counted(day: Str, sprouted: Int, sown: TowelSize = 20) -> Entry {
  Entry { day: date(day), use: :tested(Towel { sown, outcome: :sprouted(sprouted) }) }
}

pub fn jar_of(number: Int, label: Label, entries: [Entry] = [], origin: Origin = :donated) -> Jar {
  var jar = Jar(number, label, origin)
  for entry in entries {
    jar.log(entry, today) catch _ { panic("the fixture's entry was refused") }
  }

  jar
}
