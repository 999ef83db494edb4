// Fits a jar's decline to its towel tests.
//
// A seed's log-odds of sprouting begin at some `start`, and fall by a steady `pace` each year,
// which draws the S-shaped curve that seed banks see. Each jar has its own start. Its pace is near
// its crop's pace in this library, which is near the crop's rule of thumb. The fit weighs every
// pair of a start and a pace on a grid by how well it explains the tests, as Bayes' rule says. So a
// jar with few tests follows its crop, and one with many goes its own way.
//
// Seed can also die all at once, from damp or weevils, and its earlier tests then say nothing of
// what's left. So if a jar's latest tests fall far below its curve, it's fitted to those alone.
import time { Date }
import ./crops { Crop }

pub type Percent = Int where 0 <= it <= 100

// A counted towel. The seed's age is in years, and is 0 all through its first summer, so only the
// day says which test came later.
pub data Sample { day: Date, age: F64, sown: Int, sprouted: Int }

// These are standard deviations of the logarithm of a pace.
const crop_spread = 0.35
const jar_spread = 0.3

// A range reaches this many standard deviations each way, and so is right four times in five.
const range_reach = 1.2816

// Seed that's fading steadily gives a surprise above this in under one test in a hundred.
const largest_surprise = 6.6

// The grid's starts run from under 1% to over 99%, and its paces from a fifth of the usual one to
// five times it.
const starts = List.filled_by(45, i => -5.0 + 0.25 * F64(i))
const log_paces = List.filled_by(33, i => -1.6 + 0.1 * F64(i))

// Most harvests begin near 94%, but one in twenty goes wrong and could begin anywhere.
const start_weights = starts.map(x => 0.95 * bell(x - 2.8, 0.7) + 0.05 * bell(x, 2.0))

// For each pace of a crop, how likely one of its jars is to have each pace.
const drift_weights = log_paces.map(from => log_paces.map(to => bell(to - from, jar_spread)))

const usual_start = weighted_mean(starts, start_weights)
const usual_pace_factor = weighted_mean(log_paces.map(x => x.exp()), pace_weights([]))

fn bell(distance: F64, spread: F64) -> F64 { (-0.5 * (distance / spread).powi(2)).exp() / spread }

fn weighted_mean(values: [F64], weights: [F64]) -> F64 {
  var total = 0.0
  for i, value in values { total += value * weights[i] }
  total / weights.sum()
}

// Turns logarithms into weights, scaled so that they can't all round to zero.
fn from_logs(logs: [F64]) -> List<F64> {
  var largest = F64.min_value()
  for x in logs { largest = largest.max_ignoring_nan(x) }
  logs.map(x => (x - largest).exp())
}

// The grid's paces, scaled so that an untested jar reaches half at its crop's usual age.
fn paces(crop: Crop) -> List<F64> {
  log_paces.map(x => usual_start / crop.years * x.exp() / usual_pace_factor)
}

// How well each cell of the grid explains the samples. There's a row of starts for each pace.
fn cell_weights(crop: Crop, samples: [Sample]) -> List<F64> {
  var logs = List<F64>()
  for pace in paces(crop) {
    for start in starts {
      logs.push(samples.sum(sample => log_chance(sample, start, pace)))
    }
  }

  var weights = from_logs(logs)
  for i in 0..weights.size { weights[i] *= start_weights[i % starts.size] }
  weights
}

fn log_chance(sample: Sample, start: F64, pace: F64) -> F64 {
  log_odds = start - pace * sample.age
  F64(sample.sprouted) * log_odds - F64(sample.sown) * log_odds.exp().log1p()
}

// Carries weights over a jar's pace across to its crop's, or the other way. It takes a mean and not
// a sum, which would count the grid's ends for less even where there's no evidence.
fn with_drift(weights: [F64]) -> List<F64> {
  drift_weights.map(nearness => weighted_mean(weights, nearness))
}

// What one jar's tests say about how fast its crop fades.
pub type Lesson { log_weights: List<F64> }

pub fn lesson(crop: Crop, samples: [Sample]) -> Lesson {
  by_pace = cell_weights(crop, samples).chunks(starts.size).map(row => row.sum())
  Lesson { log_weights: with_drift(by_pace).map(weight => weight.ln()) }
}

// How likely a jar is to have each pace, before its own tests are seen.
fn pace_weights(lessons: [Lesson]) -> List<F64> {
  crop_logs = List.filled_by(log_paces.size, i => {
    bell(log_paces[i], crop_spread).ln() + lessons.sum(taught => taught.log_weights[i])
  })

  with_drift(from_logs(crop_logs))
}

// The means of a jar's start and pace, and how unsure they are.
pub type Fit {
  start: F64,
  pace: F64,
  start_variance: F64,
  pace_variance: F64,
  covariance: F64,
  pub readonly tests_used: Int,
}

pub fn fit(crop: Crop, samples: [Sample], lessons: [Lesson]) -> Fit {
  var used: List<Sample> = copy samples
  loop {
    fitted = steady_fit(crop, used, lessons)
    used = since_sudden_fall(fitted, used) else return fitted
  }
}

// The tests from some day on, if they did far worse than the curve. That's never all of them.
fn since_sudden_fall(fitted: Fit, samples: [Sample]) -> List<Sample>? {
  var found: List<Sample>? = none, worst = largest_surprise
  for first in samples {
    since = samples.filter(sample => sample.day >= first.day)
    if since.size < samples.size and surprise(fitted, since) > worst {
      (worst, found) = (surprise(fitted, since), since)
    }
  }

  found
}

// How far the tests together fall short of the curve, as the statistic of a G-test.
fn surprise(fitted: Fit, samples: [Sample]) -> F64 {
  (sown, sprouted) = (F64(samples.sum(it => it.sown)), F64(samples.sum(it => it.sprouted)))
  expected = samples.sum(it => F64(it.sown) * fitted.at(it.age).likely)
  if sprouted >= expected { return 0.0 }

  living = if sprouted == 0.0 { 0.0 } else { sprouted * (sprouted / expected).ln() }
  dead = (sown - sprouted) * ((sown - sprouted) / (sown - expected)).ln()
  2.0 * (living + dead)
}

fn steady_fit(crop: Crop, samples: [Sample], lessons: [Lesson]) -> Fit {
  cells = cell_weights(crop, samples)
  row_weights = pace_weights(lessons)
  var total = 0.0, start_sum = 0.0, pace_sum = 0.0
  var start_squares = 0.0, pace_squares = 0.0, products = 0.0
  for row, pace in paces(crop) {
    for column, start in starts {
      weight = row_weights[row] * cells[row * starts.size + column]
      total += weight
      start_sum += weight * start
      pace_sum += weight * pace
      start_squares += weight * start * start
      pace_squares += weight * pace * pace
      products += weight * start * pace
    }
  }

  (start, pace) = (start_sum / total, pace_sum / total)
  Fit {
    start,
    pace,
    start_variance: start_squares / total - start * start,
    pace_variance: pace_squares / total - pace * pace,
    covariance: products / total - start * pace,
    tests_used: samples.size,
  }
}

// The share of a jar's seeds that would sprout, from 0 to 1.
pub data Range { low: F64, likely: F64, high: F64 }

pub fn Fit.at(self, age: F64) -> Range {
  middle = @start - @pace * age
  variance = @start_variance - 2.0 * age * @covariance + age * age * @pace_variance
  margin = range_reach * variance.max_ignoring_nan(0.0).sqrt()
  Range { low: share(middle - margin), likely: share(middle), high: share(middle + margin) }
}

fn share(log_odds: F64) -> F64 { 1.0 / (1.0 + (-log_odds).exp()) }

// The age at which half the seeds would sprout. It's negative for a jar that began below that.
pub fn Fit.half_life(self) -> F64 { @start / @pace }

pub fn percent(share: F64) -> Percent { (share * 100.0).round().to_int_clamped(0, 100) }
