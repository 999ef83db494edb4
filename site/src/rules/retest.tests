import ./fixtures { counted, date, jar_of, label, today }
import ./jar { Entry, Outcome, Towel }
import ./leaning

fn next_for(harvest_year: jar.HarvestYear, entries: [Entry]) -> Retest? {
  tested = jar_of(1, label(:bean, harvest_year), entries)
  next(tested, leaning.fit_all([tested])[0], today)
}

fn towel(outcome: Outcome) -> Entry {
  Entry { day: date("2027-02-25"), use: :tested(Towel { sown: 20, outcome }) }
}

test "a jar is due until one of its towels has been counted, but not while one is waiting" {
  expect next_for(2026, []) == Retest { day: today, reason: :never_tested }
  expect next_for(2026, [towel(:spoiled)]) == Retest { day: today, reason: :never_tested }
  expect next_for(2026, [towel(:waiting)]) is none
  expect next_for(1950, []) == Retest { day: today, reason: :never_tested }
}

test "strong young seed waits longer than seed that's on the slide, which still waits a year" {
  young = next_for(2026, [counted("2027-02-01", 20)]) else panic("no retest")
  expect young.reason == :unsure and young.day > date("2028-08-01")
  expect next_for(2022, [counted("2027-02-01", 7, sown: 10)])?.day == date("2028-02-01")
}

test "the schedule goes by the latest test, in whatever order they were logged" {
  (early, late) = (counted("2024-02-01", 10, sown: 10), counted("2027-02-01", 6, sown: 10))
  expect next_for(2022, [late, early])?.day == date("2028-02-01")
}

test "a jar that's known closely is tested again once it should have dropped" {
  tests = [counted("2024-02-01", 90, sown: 100), counted("2027-02-01", 70, sown: 100)]
  found = next_for(2022, tests) else panic("no retest")
  expect found.reason == :has_dropped

  fit = leaning.fit_all([jar_of(1, label(:bean, 2022), tests)])[0]
  drop = fit.at(4.42).likely - fit.at(seasons.age_on(found.day, 2022)).likely
  expect 0.19 < drop < 0.22
}

test "no seed is spent on a jar that's weak whatever the test might show" {
  expect next_for(2018, [counted("2025-02-01", 3)]) is none

  // This is at about 34% now, and at best 48%.
  tests = [counted("2023-02-15", 17), counted("2025-02-15", 12), counted("2026-02-15", 9)]
  expect next_for(2020, [counted("2021-02-15", 19)] + tests) is none
}
