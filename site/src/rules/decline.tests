import random
import ./fixtures { counted, date, jar_of, label }
import ./jar
import ./leaning

fn sample(age: F64, sprouted: Int, sown: Int = 20) -> Sample {
  days = (age * 365.25).to_int() else panic("not an age")
  day = date("2000-09-01").plus_days(days) else panic("off the calendar")
  Sample { day, age, sown, sprouted }
}

fn likely(fitted: Fit, age: F64) -> Percent { percent(fitted.at(age).likely) }

test "an untested jar starts high, and reaches half at its crop's usual age" {
  crop = each(Crop.all)
  untested = fit(crop, [], [])
  expect likely(untested, 0.0) == 93 and likely(untested, crop.years) == 50
  expect untested.half_life().is_near(crop.years, 0.001)
}

test "a jar that's tested well follows its own tests, whatever its crop did" {
  own = [sample(1.0, 95, sown: 100), sample(3.0, 90, sown: 100), sample(5.0, 80, sown: 100)]
  short_lived = List.filled(3, lesson(:bean, [sample(3.0, 6)]))
  expect 74 <= likely(fit(:bean, own, short_lived), 5.0) <= 80
  expect likely(fit(:bean, [], short_lived), 5.0) < 20
}

test "an untested jar leans toward its crop's other jars, further when there are more" {
  long_lived = lesson(:bean, [sample(6.0, 17)])
  rates = [0, 1, 4].map(count => likely(fit(:bean, [], List.filled(count, long_lived)), 5.0))
  expect rates[0] + 5 < rates[1] and rates[1] + 5 < rates[2]
}

test "jars that were never tested teach nothing, however many there are" {
  crowded = fit(:bean, [], List.filled(200, lesson(:bean, [])))
  expect crowded.at(4.0).low.is_near(fit(:bean, [], []).at(4.0).low, 0.000001)
}

test "a harvest that failed is believed at once" {
  expect likely(fit(:tomato, [sample(0.2, 0)], []), 0.2) < 10
}

test "a jar is fitted to all its tests since a sudden fall, and an ordinary dip isn't one" {
  good = [sample(1.0, 19), sample(2.0, 19), sample(3.0, 18)]
  after = [sample(4.0, 1), sample(4.5, 0, sown: 2)]
  expect fit(:tomato, good[..] + after, []) == fit(:tomato, after, [])
  expect fit(:tomato, good[..] + [sample(4.0, 12)], []).tests_used == 4
  expect fit(:tomato, good[..] + [sample(4.0, 0, sown: 1)], []).tests_used == 4
}

test "a good towel after a bad one brings the earlier tests back" {
  tests = [sample(1.0, 19), sample(2.0, 19), sample(3.0, 0, sown: 10)]
  expect fit(:tomato, tests, []).tests_used == 1
  expect fit(:tomato, tests[..] + [sample(3.05, 18)], []).tests_used == 4
}

test "a test narrows the range" {
  (before, after) = (fit(:pea, [], []).at(4.0), fit(:pea, [sample(4.0, 13)], []).at(4.0))
  expect before.low < after.low and after.high < before.high
}

type Years = Int where 0 <= it <= 130

fn from_draws(draws: [(Years, u8, u8)]) -> List<Sample> {
  draws.map(((age, size, count)) => {
    sown = Int(size) % 100 + 1
    sample(F64(age), Int(count) % (sown + 1), sown)
  })
}

test "whatever the tests say, seed never gets better with age" (
  crop: Crop,
  own: List<(Years, u8, u8)>,
  other: List<(Years, u8, u8)>,
) {
  fitted = fit(crop, from_draws(own), [lesson(crop, from_draws(other))])
  for age in 0..40 {
    (now, later) = (fitted.at(F64(age)), fitted.at(F64(age + 1)))
    expect 0.0 <= now.low <= now.likely <= now.high <= 1.0
    expect later.low <= now.low and later.likely <= now.likely and later.high <= now.high
  }
}

// The chance that seed of this rate would do no better than the sample did.
fn chance_of_no_more(counted: Sample, rate: F64) -> F64 {
  var total = 0.0, ways = 1.0
  for count in 0..=counted.sprouted {
    total += ways * rate.pow(F64(count)) * (1.0 - rate).pow(F64(counted.sown - count))
    ways *= F64(counted.sown - count) / F64(count + 1)
  }

  total
}

type Sown = Int where 10 <= it <= 100
type History = List<(Sown, Percent)> where it.size <= 6
type KinCount = Int where 0 <= it <= 8

// A jar is tested once a year, beside kin that keep well.
test "whatever came before, a jar isn't put at a rate that its latest towel rules out" (
  crop: Crop,
  earlier: History,
  latest: (Sown, Percent),
  kin: KinCount,
) {
  var own = List<Sample>()
  for (sown, rate) in earlier + [latest] {
    own.push(sample(0.5 + F64(own.size), sown * rate / 100, sown))
  }

  // Tests may have been logged in any order.
  last = own[own.size - 1]
  fitted = fit(crop, own.reversed(), List.filled(kin, lesson(crop, [sample(6.0, 18)])))
  expect chance_of_no_more(last, fitted.at(last.age).likely) > 0.001
}

type DaysBetween = Int where 1 <= it <= 60
type DatedHistory = List<(DaysBetween, Sown, Percent)> where it.size <= 5

// The tests begin in the harvest's year or a later one, and are as little as a day apart.
test "whatever the month, a jar isn't put at a rate that the towel from its latest day rules out" (
  crop: Crop,
  earlier: DatedHistory,
  latest: (DaysBetween, Sown, Percent),
  is_first_year: Bool,
  is_logged_backward: Bool,
) {
  var day = date("2026-03-01"), entries = List<jar.Entry>()
  for (days, sown, rate) in earlier + [latest] {
    day = day.plus_days(days) else panic("off the calendar")
    entries.push(counted("{day}", sown * rate / 100, sown))
  }

  written = label(crop, if is_first_year { 2026 } else { 2024 }, 1000)
  last = leaning.samples(jar_of(1, written, entries))[entries.size - 1]
  tested = jar_of(1, written, if is_logged_backward { entries.reversed() } else { entries })
  expect chance_of_no_more(last, leaning.fit_one(tested, []).at(last.age).likely) > 0.001
}

fn normal(edit rng: random.Rng) -> F64 {
  var total = -6.0
  for _ in 0..12 { total += rng.float() }
  total
}

fn sow(edit rng: random.Rng, age: F64, chance: F64) -> Sample {
  var sprouted = 0
  for _ in 0..10 {
    if rng.float() < chance { sprouted += 1 }
  }

  sample(age, sprouted, sown: 10)
}

// Each imagined library has its own pace, and four jars whose true decline is known.
test "the range holds the truth four times in five, and leaning on other jars helps" {
  var rng = random.new(7), held = 0, error_alone = 0.0, error_leaning = 0.0
  for _ in 0..400 {
    crop_pace = 0.48 * (0.35 * normal(edit rng)).exp()
    var lessons = List<Lesson>()
    for _ in 0..3 {
      log_odds = 2.8 + 0.7 * normal(edit rng) - 6.0 * crop_pace * (0.3 * normal(edit rng)).exp()
      lessons.push(lesson(:bean, [sow(edit rng, 6.0, share(log_odds))]))
    }

    (start, pace) = (2.8 + 0.7 * normal(edit rng), crop_pace * (0.3 * normal(edit rng)).exp())
    own = [sow(edit rng, 1.0, share(start - pace))]
    truth = share(start - 5.0 * pace)
    range = fit(:bean, own, lessons).at(5.0)
    if range.low <= truth <= range.high { held += 1 }
    error_leaning += (range.likely - truth).abs()
    error_alone += (fit(:bean, own, []).at(5.0).likely - truth).abs()
  }

  expect 300 <= held <= 350
  expect error_leaning < 0.9 * error_alone
}
