// A grow-out is the seed that one grower took to regrow a variety in one season. Its sendings stay
// in the jars' logs, each marked with its number, so its seeds and its variety are never stored and
// can't drift from those logs.
import time { Date }
import ./crops { Variety }
import ./jar { Jar }
import ./seasons { Season }

pub type Ending = returned(jar: Int, day: Date) | failed(day: Date, reason: Text)

pub data GrowOut {
  key number: Int,
  grower: Text,
  season: Season,
  takes_two_years: Bool,
  ending: Ending? = none,
}

// It's due by December 31 of this year.
pub fn GrowOut.due_year(self) -> Int {
  if @takes_two_years { @season + 1 } else { @season }
}

pub fn GrowOut.is_open(self) -> Bool { @ending is none }

pub fn GrowOut.has_seed_in(self, jars: [Jar]) -> Bool {
  jars.any(shelved => shelved.has_sent_to(@number))
}

// The jar that gave the most seeds. The shelf is in order, so a tie goes to the lowest number.
pub fn GrowOut.main_jar(self, jars: [Jar]) -> read Jar {
  require not jars.is_empty()

  var position = 0, most = 0
  for i, shelved in jars {
    seeds = shelved.seeds_sent_to(@number)
    if seeds > most { (position, most) = (i, seeds) }
  }

  jars[position]
}

// Whether more seed for this grower, variety and season could join it.
pub fn GrowOut.takes(self, grower: Str, variety: Variety, day: Date, jars: [Jar]) -> Bool {
  @is_open()
    and @season == seasons.season_of(day)
    and crops.name_key(@grower) == crops.name_key(grower)
    and @main_jar(jars).label.variety == variety
}
