// A grow-out is the seed that one grower took to regrow a variety in one season. Its sendings stay
// in the jars' logs, each marked with its number, so its seeds and its variety are never stored and
// can't drift from those logs.
import time { Date }
import ./crops { Variety }
import ./jar { Jar }
import ./seasons { Season }

pub type Ending = returned(jar: Int, day: Date) | failed(day: Date, reason: Text)

pub fn Ending.day(self) -> Date {
  match self {
    :returned(_, day) | :failed(day, _) => day
  }
}

pub data GrowOut {
  key number: Int,
  grower: Text,
  season: Season,
  takes_two_years: Bool,
  ending: Ending? = none,
}

// It's due by December 31 of this year.
pub fn GrowOut.due_year(self) -> Int {
  if @takes_two_years { @season + 1 } else { @season }
}

pub fn GrowOut.is_open(self) -> Bool { @ending is none }

pub fn GrowOut.returned_jar(self) -> Int? {
  if @ending is some(:returned(number, _)) { number } else { none }
}

pub fn GrowOut.has_seed_in(self, jars: [Jar]) -> Bool {
  jars.any(shelved => shelved.has_sent_to(@number))
}

// The jar gave the most seeds, and has the lowest number of those that did.
pub spec fn is_main(main: Jar, sent: GrowOut, jars: [Jar]) -> Bool {
  most = main.seeds_sent_to(sent.number)
  every other in jars {
    seeds = other.seeds_sent_to(sent.number)
    seeds < most or (seeds == most and main.number <= other.number)
  }
}

pub fn GrowOut.main_jar(self, jars: [Jar]) -> read Jar {
  claim is_main(result, self, jars) and any shelved in jars { identical(shelved, result) }

  jars.min_by(it => (-it.seeds_sent_to(@number), it.number)) else panic("the shelf is empty")
}

pub fn GrowOut.days_sent(self, jars: [Jar]) -> List<Date> {
  claim every shelved in jars {
    every entry in shelved.entries { entry.grow_out != @number or result.has(entry.day) }
  }

  claim every day in result { is_day_sent(day, self, jars) }

  var days = List<Date>()
  for i, shelved in jars {
    invariant every done in jars[..i] {
      every entry in done.entries { entry.grow_out != @number or days.has(entry.day) }
    }

    for entry in shelved.entries {
      invariant every day in days { is_day_sent(day, self, jars) }

      if entry.grow_out == @number { days.push(entry.day) }
    }
  }

  days
}

spec fn is_day_sent(day: Date, sent: GrowOut, jars: [Jar]) -> Bool {
  any shelved in jars {
    any entry in shelved.entries { entry.grow_out == sent.number and entry.day == day }
  }
}

pub fn GrowOut.last_sent(self, jars: [Jar]) -> Date {
  claim is_day_sent(result, self, jars)
  claim is_sent_by(self, result, jars) and allows_harvest(self, result.year, jars)

  @days_sent(jars).max() else panic("a grow-out has no sending")
}

// None of its seed was sent after the day.
pub spec fn is_sent_by(sent: GrowOut, day: Date, jars: [Jar]) -> Bool {
  every shelved in jars {
    every entry in shelved.entries { entry.grow_out != sent.number or entry.day <= day }
  }
}

// None of its seed was sent after the year.
pub spec fn allows_harvest(sent: GrowOut, year: Int, jars: [Jar]) -> Bool {
  every shelved in jars {
    every entry in shelved.entries { entry.grow_out != sent.number or entry.day.year <= year }
  }
}

// Whether more seed for this grower, variety and season could join it.
pub fn GrowOut.takes(self, grower: Str, variety: Variety, day: Date, jars: [Jar]) -> Bool {
  @is_open()
    and @season == seasons.season_of(day)
    and crops.name_key(@grower) == crops.name_key(grower)
    and @main_jar(jars).label.variety == variety
}
