// Schedules a jar's next test for when it would tell the library something, since every test costs
// seed.
import time { Date }
import ./decline { Fit, Range }
import ./jar { Jar }
import ./reserve
import ./seasons

// These are in points of germination.
pub const widest_range = 30
pub const largest_drop = 20

const least_months_between = 12
const most_months_between = 240

pub type Reason = never_tested | unsure | has_dropped

// A day that's today or earlier means that the test is due.
pub data Retest { day: Date, reason: Reason }

// Only a well-filled jar is asked for twenty seeds.
pub fn usual_size(tested: Jar) -> reserve.Count {
  if tested.label.first_count >= 300 { 20 } else { reserve.smallest_test }
}

// No likely result would make such a jar count toward the reserve again.
fn is_surely_weak(range: Range) -> Bool { decline.percent(range.high) < reserve.least_strong_rate }

pub fn next(tested: Jar, fit: Fit, today: Date) -> Retest? {
  // Nobody is asked to spend more seed on a jar while its last towel is still to be counted.
  claim if tested.has_towel_waiting() { result is none }

  // An estimate with no count behind it is never a reason to skip the test.
  claim if not tested.has_towel_waiting() and not tested.is_counted() {
    result == Retest { day: today, reason: :never_tested }
  }

  if tested.has_towel_waiting() { return none }
  last = tested.last_counted() else return Retest { day: today, reason: :never_tested }
  year = tested.label.harvest_year
  if is_surely_weak(fit.at(seasons.age_on(today, year))) { return none }

  last_rate = decline.percent(fit.at(seasons.age_on(last, year)).likely)
  for months in least_months_between..=most_months_between {
    day = try last.plus_months(months)
    range = fit.at(seasons.age_on(day, year))
    if is_surely_weak(range) { return none }
    if decline.percent(range.high - range.low) >= widest_range {
      return Retest { day, reason: :unsure }
    }

    if last_rate - decline.percent(range.likely) >= largest_drop {
      return Retest { day, reason: :has_dropped }
    }
  }

  none
}
