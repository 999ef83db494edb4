// The phrases that several screens share.
import locale
import time { Date }
import unicode
import ./rules/crops { Variety }
import ./rules/grow_out { GrowOut }
import ./rules/plan { Plan }
import ./rules/progress { Progress }
import ./rules/reserve

pub fn seeds(count: Int) -> Text { count.with_noun("seed", "seeds") }

pub fn packets(count: Int, size: Int) -> Text { "{count.with_noun("packet", "packets")} of {size}" }

// Such as "jar 2 and jar 5".
pub fn jars(numbers: [Int]) -> Text { locale.list(numbers.map(number => "jar {number}")) }

pub fn month(day: Date) -> Text { "{locale.month_name(day.month, short: true)} {day.year}" }

// Such as "Deon's Fish".
pub fn grow_out(of: Progress) -> Text { "{of.grow_out.grower}'s {of.variety.name}" }

pub fn due(of: GrowOut) -> Text {
  locale.date(Date.of(of.due_year(), 12, 31) else return "after the calendar ends")
}

// Such as "Glass Gem corn".
pub fn variety(named: Variety) -> Text {
  if named.crop == :other { named.name } else { "{named.name} {unicode.lower(named.crop.label)}" }
}

// How long a variety can wait, and why.
pub fn prospects(of: Plan) -> Text {
  if of.seeds() == 0 { return "Every jar of it is empty." }
  if of.seasons_left == plan.horizon { return "It should keep for {plan.horizon} seasons or more." }

  failing = of.season + of.seasons_left
  when = if of.seasons_left == 0 { "This season" } else { "By spring {failing}" }
  (seedlings, needed) = (of.seedlings_in(failing), plan.reserve_of(of.variety))
  best = of.best_rate_in(failing)
  if seedlings < needed {
    "{when} we can count on only {seedlings} of the {needed} seedlings that its reserve needs."
  } else if best < reserve.least_strong_rate {
    "{when} its best jar is down to {best}%, and seed under {reserve.least_strong_rate}% grows feebly."
  } else {
    "{when} too little of its seed will be sprouting at {reserve.least_strong_rate}% or better."
  }
}

// Names are optional, so this may be empty.
pub fn to(name: Str) -> Text {
  if name.is_empty() { "" } else { " to {name}" }
}

// What a grower should sow, and what can be expected of it.
pub fn sowing(of: Plan) -> Text {
  if of.seeds() == 0 { return "Ask past borrowers or another library for seed." }

  portions = of.jars
    .filter(it => it.sowing > 0)
    .map(it => { "{seeds(it.sowing)} from jar {it.forecast.jar.number}" })

  (plants, seedlings) = (of.variety.crop.plants, of.seedlings_in(of.season))
  if seedlings >= plants {
    return "Sow {locale.list(portions)} to raise {plants} plants."
  }

  "Sow all that's left, {locale.list(portions)}. It may not give the {plants} plants that it should have."
}
