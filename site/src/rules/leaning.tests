import ./crops
import ./fixtures { counted, date, jar_of, label, today }
import ./jar { Entry, Origin, Towel }

const old_beans = jar_of(1, label(:bean, 2020))
const returned = Origin.returned(1, date("2024-10-01"))
const perfect = [counted("2027-02-01", 20)]

fn half_life_beside(other: Jar) -> F64 { fit_all([old_beans, other])[0].half_life() }

fn is_unmoved_by(other: Jar) -> Bool {
  half_life_beside(other).is_near(fit_all([old_beans])[0].half_life(), 0.0001)
}

test "an untested jar leans on its own crop, in both directions, and on no other" {
  expect half_life_beside(jar_of(2, label(:bean, 2022), perfect)) > 6.0
  expect half_life_beside(jar_of(2, label(:bean, 2024), [counted("2027-02-01", 4)])) < 4.5
  expect is_unmoved_by(jar_of(2, label(:pea, 2022), perfect))
}

test "returned seed doesn't move an old jar, though the same seed would if it were donated" {
  year = each(2019, 2020, 2024)
  expect is_unmoved_by(jar_of(2, label(:bean, year), perfect, origin: returned))
  expect not is_unmoved_by(jar_of(2, label(:bean, year), perfect))
}

test "fresh seed doesn't move an old jar even if it's entered as a donation" {
  expect is_unmoved_by(jar_of(2, label(:bean, 2026), perfect))
}

// Ages go by years of 365¼ days, so only a first year with a leap day is over by September 1.
test "a test is shared once its seed is 366 days old" {
  (harvest_year, too_early, first_shared) =
    each((2023, "2024-08-31", "2024-09-01"), (2024, "2025-09-01", "2025-09-02"))

  tested =
    jar_of(2, label(:bean, harvest_year), [counted(too_early, 19), counted(first_shared, 18)])
  expect shared_samples(tested).map(sample => sample.sprouted) == [18]
}

test "returned seed teaches a later jar from the very next harvest on" {
  child = jar_of(2, label(:bean, 2022), perfect, origin: returned)
  expect leans_on(jar_of(3, label(:bean, 2023)), child)
  expect not leans_on(jar_of(3, label(:bean, 2022)), child)
}

test "returned seed does teach the generations after it" {
  child = jar_of(2, label(:bean, 2022), perfect, origin: returned)
  grandchild = jar_of(3, label(:bean, 2026), origin: :returned(2, today))
  expect fit_all([child, grandchild])[1].half_life() > 6.0
}

test "jars filed under Other lean only on their own variety" {
  flax = label(:other, 2020)
  poppy = jar.Label { ..flax, variety: crops.Variety { crop: :other, name: "Poppy" } }
  expect leans_on(jar_of(1, flax), jar_of(2, flax))
  expect not leans_on(jar_of(1, flax), jar_of(2, poppy))
}

test "only counted towels are evidence" {
  towels = [jar.Outcome.waiting, :spoiled, :sprouted(3)].map(outcome => {
    Entry { day: date("2024-09-01"), use: :tested(Towel { sown: 10, outcome }) }
  })

  found = samples(jar_of(1, label(:bean, 2020), towels))
  expect found == [Sample { day: date("2024-09-01"), age: 4.0, sown: 10, sprouted: 3 }]
}
