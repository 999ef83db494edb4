import ./fixtures { counted, date, jar_of, label, today }

type Year = Int where 2015 <= it <= 2026
type Sprouted = Int where 0 <= it <= 20
type Harvests = List<(Year, Sprouted)> where it.size <= 4

// Untested beans reach half at five years, and tomatoes at seven.
test "each jar's rates go by its own crop and its own harvest" {
  found = all([jar_of(1, label(:bean, 2022)), jar_of(2, label(:tomato, 2024))], today)
  expect found[0].on(date("2027-09-01")).likely == 50
  expect found[1].on(date("2031-09-01")).likely == 50
  expect found[1].in_season(2030) == found[1].on(date("2030-05-01"))
  expect found[0].now() == found[0].on(today)
}

test "an old jar's rates and next test stay put, however much seed comes back" (
  year: Year,
  harvests: Harvests,
) {
  var jars: List<Jar> = [
    jar_of(1, label(:bean, year)),
    jar_of(2, label(:bean, 2022), [counted("2026-02-01", 15)]),
  ]

  // Each returned jar is an old one in its turn.
  for (harvest_year, sprouted) in harvests {
    before = all(jars, today)
    tests = [counted("2027-02-01", sprouted)]
    jars.push(jar_of(jars.size + 1, label(:bean, harvest_year), tests, origin: :returned(1, today)))
    expect all(jars, today)[..before.size] == before
  }
}
