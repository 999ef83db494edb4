// A pour tips all of one jar's seed into another. It's stored as a line in each jar's log, and each
// line says all of it, so either jar can be removed without changing the other.
import time { Date }
import ./forecast
import ./jar { Entry, Jar, Seeds }
import ./plan
import ./refusals { Refusal }
import ./seasons

pub data Pour { from: Int, into: Int, seeds: Seeds, day: Date }

pub fn Pour.line_out(self) -> Entry { Entry { day: @day, use: :poured_out(@seeds, @into) } }

pub fn Pour.line_in(self) -> Entry { Entry { day: @day, use: :poured_in(@seeds, @from) } }

// The pour that a line in the numbered jar's log is half of.
pub fn of_line(number: Int, line: Entry) -> Pour? {
  claim (result is not none) == line.is_pour()
  claim if result is some(it) {
    (it.from == number and it.line_out() == line) or (it.into == number and it.line_in() == line)
  }

  match line.use {
    :poured_out(seeds, into) => Pour { from: number, into, seeds, day: line.day }
    :poured_in(seeds, from) => Pour { from, into: number, seeds, day: line.day }
    else => none
  }
}

// Poured seed goes by the receiving jar's tests, so it mustn't pass for better or worse than it is.
pub spec fn may_mix(from: Jar, into: Jar, jars: [Jar], today: Date) -> Bool {
  from.number != into.number
    and from.label.variety == into.label.variety
    and from.origin == :donated
    and into.origin == :donated
    and from.label.harvest_year == into.label.harvest_year
    and not (from.has_towel_waiting() or into.has_towel_waiting())
    and (from.is_counted() or not into.is_counted())
    and are_alike(from, into, jars, today)
}

// Each jar's best estimate for next season reaches the low end of the other's range.
spec fn are_alike(from: Jar, into: Jar, jars: [Jar], today: Date) -> Bool {
  next_season = seasons.season_of(today) + 1
  poured = forecast.rates_among(from, jars, next_season, today)
  own = forecast.rates_among(into, jars, next_season, today)
  poured.likely >= own.low and own.likely >= poured.low
}

pub fn check_mix(from: Jar, into: Jar, jars: [Jar], today: Date) {
  claim succeeds == may_mix(from, into, jars, today)

  if from.number == into.number { fail Refusal.same_jar }
  if from.label.variety != into.label.variety { fail Refusal.different_varieties }
  if from.origin is :returned(_, _) { fail Refusal.mixes_returned_seed(from.number) }
  if into.origin is :returned(_, _) { fail Refusal.mixes_returned_seed(into.number) }
  if from.label.harvest_year != into.label.harvest_year {
    fail Refusal.mixes_harvest_years(from.label.harvest_year, into.label.harvest_year)
  }

  // A towel's count goes to whatever is in its jar by then.
  if from.has_towel_waiting() { fail Refusal.towel_waiting(from.number) }
  if into.has_towel_waiting() { fail Refusal.towel_waiting(into.number) }
  if not from.is_counted() and into.is_counted() {
    fail Refusal.mixes_uncounted_seed(from.number, into.number)
  }

  next_season = seasons.season_of(today) + 1
  poured = forecast.one(from, jars, today).in_season(next_season)
  own = forecast.one(into, jars, today).in_season(next_season)
  if poured.likely < own.low {
    fail Refusal.mixes_weaker_seed(from.number, poured.likely, into.number, own.low)
  }

  if own.likely < poured.low {
    fail Refusal.mixes_weaker_seed(into.number, own.likely, from.number, poured.low)
  }
}

// Carries `are_alike` over to the reserves in the shelf's plans.
pub proof fn alike_jars_bear_out_reserves(jars: [Jar], source: Int, target: Int, today: Date) {
  require 0 <= source < jars.size and 0 <= target < jars.size <= Size.max_items()

  spec from = jars[source].number
  spec into = jars[target].number

  require every i, it in jars {
    (it.number == from) == (i == source) and (it.number == into) == (i == target)
  }

  require are_alike(jars[source], jars[target], jars, today)

  claim every planned in plan.all(jars, today) {
    every a in planned.jars {
      every b in planned.jars {
        pair = (a.forecast.jar.number, b.forecast.jar.number)
        if pair == (from, into) or pair == (into, from) {
          a.forecast.in_season(planned.season + 1).likely >= b.share.stock.cautious
        }
      }
    }
  }

  plan.rates_are_from_shelf(jars, today)
}
