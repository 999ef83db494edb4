// A pour tips all of one jar's seed into another. It's stored as a line in each jar's log, and each
// line says all of it, so either jar can be removed without changing the other.
//
// `is_allowed` says when a pour between two jars is taken, and `make` gives each reason to refuse.
import time { Date }
import ./crops { Variety }
import ./forecast
import ./jar { Entry, Jar, Seeds }
import ./leaning
import ./plan
import ./refusals { Refusal }
import ./seasons

part proofs/pour

pub data Pour { from: Int, into: Int, seeds: Seeds, day: Date }

pub fn Pour.line_out(self) -> Entry { Entry { day: @day, use: :poured_out(@seeds, @into) } }

pub fn Pour.line_in(self) -> Entry { Entry { day: @day, use: :poured_in(@seeds, @from) } }

// The pour that a line in the numbered jar's log is half of.
pub fn of_line(number: Int, line: Entry) -> Pour? {
  claim (result is not none) == line.is_pour()
  claim if result is some(it) {
    (it.from == number and it.line_out() == line) or (it.into == number and it.line_in() == line)
  }

  match line.use {
    :poured_out(seeds, into) => Pour { from: number, into, seeds, day: line.day }
    :poured_in(seeds, from) => Pour { from, into: number, seeds, day: line.day }
    else => none
  }
}

// Poured seed goes by the receiving jar's tests, so it mustn't pass for better or worse than it is.
pub spec fn is_allowed(from: Jar, into: Jar, jars: [Jar], today: Date) -> Bool {
  from.number != into.number
    and from.label.variety == into.label.variety
    and from.origin == :donated
    and into.origin == :donated
    and from.label.harvest_year == into.label.harvest_year
    and not (from.has_towel_waiting() or into.has_towel_waiting())
    and (from.is_counted() or not into.is_counted())
    and are_alike(from, into, jars, today)
    and from.seeds() > 0
    and from.label.harvest_year <= today.year
    and from.seeds() + into.seeds() <= jar.max_seeds
    and (lacks_reserve_if_poured(from, into, jars, today)
      or not plan.lacks_reserve(from.label.variety, jars, today))
}

// Each jar's best estimate for next season reaches the low end of the other's range.
spec fn are_alike(from: Jar, into: Jar, jars: [Jar], today: Date) -> Bool {
  next_season = seasons.season_of(today) + 1
  poured = forecast.rates_among(from, jars, next_season, today)
  own = forecast.rates_among(into, jars, next_season, today)
  poured.likely >= own.low and own.likely >= poured.low
}

// The variety would still be on the list to regrow.
spec fn lacks_reserve_if_poured(from: Jar, into: Jar, jars: [Jar], today: Date) -> Bool {
  (season, needed) = (seasons.season_of(today), 2 * from.label.variety.crop.plants * 100)
  strength_if_poured(from, into, jars, season, today) < needed
    or strength_if_poured(from, into, jars, season + 1, today) < needed
}

// Poured seed counts at the rate of the jar that it goes into.
spec fn strength_if_poured(from: Jar, into: Jar, jars: [Jar], season: Int, today: Date) -> Int {
  gain = plan.strong_rate(into, jars, season, today) - plan.strong_rate(from, jars, season, today)
  plan.strength(from.label.variety, jars, season, today) + jar.balance(from) * gain
}

// Pours the jar at one position into the jar at another, and returns the shelf as that leaves it.
// If there are several reasons to refuse, a volunteer is told the first.
pub fn make(jars: [Jar], source: Size, target: Size, today: Date) -> (Pour, List<Jar>) {
  require source < jars.size and target < jars.size
  claim succeeds == is_allowed(jars[source], jars[target], jars, today)

  // Only the two jars change, and one gains what the other loses.
  claim if succeeds {
    (made, poured) = result
    identical(
      poured,
      jars.with_item_at(source, poured[source]).with_item_at(target, poured[target]),
    )
      and jar.balance(poured[source]) == jar.balance(jars[source]) - made.seeds
      and jar.balance(poured[target]) == jar.balance(jars[target]) + made.seeds
  }

  (from, into) = (jars[source], jars[target])
  if from.number == into.number { fail Refusal.same_jar }
  if from.label.variety != into.label.variety { fail Refusal.different_varieties }
  if from.origin is :returned(_, _) { fail Refusal.mixes_returned_seed(from.number) }
  if into.origin is :returned(_, _) { fail Refusal.mixes_returned_seed(into.number) }
  if from.label.harvest_year != into.label.harvest_year {
    fail Refusal.mixes_harvest_years(from.label.harvest_year, into.label.harvest_year)
  }

  // A towel's count goes to whatever is in its jar by then.
  if from.has_towel_waiting() { fail Refusal.towel_waiting(from.number) }
  if into.has_towel_waiting() { fail Refusal.towel_waiting(into.number) }
  if not from.is_counted() and into.is_counted() {
    fail Refusal.mixes_uncounted_seed(from.number, into.number)
  }

  check_alike(from, into, jars, today)
  seeds = Seeds.of(from.seeds()) else fail Refusal.too_few_seeds(0)
  made = Pour { from: from.number, into: into.number, seeds, day: today }

  // The logs refuse a harvest year that's still to come, and a jar of over a million.
  var poured: List<Jar> = copy jars
  poured[source].log(made.line_out(), today)
  poured[target].log(made.line_in(), today)
  proof pour_changes_one_variety(jars, poured, source, target, made, today)

  variety = from.label.variety
  if plan.is_listed(variety, jars, today) and not plan.is_listed(variety, poured, today) {
    fail Refusal.takes_variety_off_list
  }

  (made, poured)
}

fn check_alike(from: Jar, into: Jar, jars: [Jar], today: Date) {
  claim succeeds == are_alike(from, into, jars, today)

  next_season = seasons.season_of(today) + 1
  poured = forecast.one(from, jars, today).in_season(next_season)
  own = forecast.one(into, jars, today).in_season(next_season)
  if poured.likely < own.low {
    fail Refusal.mixes_weaker_seed(from.number, poured.likely, into.number, own.low)
  }

  if own.likely < poured.low {
    fail Refusal.mixes_weaker_seed(into.number, own.likely, from.number, poured.low)
  }
}
