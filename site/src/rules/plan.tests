import ./crops { Crop }
import ./fixtures { counted, date, jar_of, label, today }
import ./jar { Entry, Origin, Outcome, Towel }

fn only_plan(jars: [Jar]) -> Plan {
  [found] = all(jars, today) else panic("expected one variety")
  found
}

fn sent(day: Str) -> Entry { Entry { day: date(day), use: :sent_to_regrow(30, "Ada") } }

// Untested beans reach half at five years, which for a 2023 harvest is September 2028.
test "plenty of seed is safe until the last spring before it falls below half" {
  plans = [2021, 2022, 2023, 2024].map(year => only_plan([jar_of(1, label(:bean, year, 5000))]))
  expect plans.map(it => it.seasons_left) == [0, 1, 2, 3]
  expect plans.map(it => it.urgency()) == [:at_risk, :this_season, :next_season, :safe]
  expect plans.map(it => it.must_regrow()) == [true, true, false, false]
}

test "fresh seed has to be regrown if there's too little, and gives up only its first test" {
  scarce = only_plan([jar_of(1, label(:corn, 2026, 150))])
  expect scarce.urgency() == :at_risk
  expect scarce.jars[0].share.left() == 140 and scarce.jars[0].retest()?.day == today

  tested = only_plan([jar_of(1, label(:corn, 2026, 170), [counted("2027-02-01", 19)])])
  expect tested.urgency() == :at_risk
  expect tested.jars[0].share.left() == 150 and tested.jars[0].retest() is none
}

test "a reserve that's just full keeps a variety off the list, and one seed less doesn't" {
  low = only_plan([jar_of(1, label(:bean, 2026))]).jars[0].forecast.in_season(2028).low

  // Two sowings of beans are 40 seedlings.
  enough = (40 * 100).ceil_div(low)
  expect not only_plan([jar_of(1, label(:bean, 2026, enough))]).must_regrow()
  expect only_plan([jar_of(1, label(:bean, 2026, enough - 1))]).must_regrow()
}

test "a jar at exactly half still counts for its season" {
  found = all([jar_of(1, label(:bean, 2022, 5000))], date("2027-08-31"))[0]
  expect found.best_rate_in(2027) == 50 and found.urgency() == :this_season
}

test "a variety on the list isn't lent, however much of it there is" {
  (fading, safe) = (jar_of(1, label(:bean, 2022, 5000)), jar_of(1, label(:bean, 2023, 5000)))
  expect only_plan([fading]).jars[0].share.packets == 0
  expect only_plan([safe]).jars[0].share.packets > 100
}

test "a pinch of fresh seed doesn't hide a jar that's fading" {
  expect only_plan([jar_of(1, label(:bean, 2021, 5000)), jar_of(2, label(:bean, 2026, 8))])
    .must_regrow()
}

test "a good harvest takes over the reserve, and frees the old jar" {
  returned = jar_of(2, label(:bean, 2026), [counted("2027-03-01", 19)], origin: :returned(1, today))
  rescued = only_plan([jar_of(1, label(:bean, 2022)), returned])
  expect rescued.urgency() == :safe
  expect rescued.jars.map(it => (it.forecast.jar.number, it.share.held > 0, it.sowing > 0))
    == [(2, true, true), (1, false, false)]
}

test "an uncounted harvest makes a variety safe and goes to its grower, but frees nothing" {
  returned = jar_of(2, label(:bean, 2026), origin: :returned(1, today))
  rescued = only_plan([jar_of(1, label(:bean, 2022)), returned])
  expect rescued.urgency() == :safe
  expect rescued.jars.map(it => (it.forecast.jar.number, it.share.held > 0, it.sowing > 0))
    == [(2, true, true), (1, true, false)]
}

test "a jar waits for each uncounted jar that could take over, and not for an empty or dead one" {
  found = only_plan([
    jar_of(1, label(:bean, 2021, 3020), [counted("2027-03-01", 12)]),
    jar_of(2, label(:bean, 2025, 40)),
    jar_of(3, label(:bean, 2026, 30), [sent("2027-02-01")]),
    jar_of(4, label(:bean, 2010)),
    jar_of(5, label(:bean, 2026, 40)),
  ])

  expect part_of(1, found).waiting_for == [2, 5]
  expect part_of(5, found).waiting_for.is_empty()
}

// Jar 2 is at 57%, 38% and 24% in the three cases, and is ranked above jar 1 only in the second.
test "a jar waits for uncounted seed that's strong, or is ranked above its own" {
  (sprouted, year, is_above, is_awaited) =
    each((8, 2022, false, true), (1, 2022, true, true), (1, 2021, false, false))

  found = only_plan([
    jar_of(1, label(:bean, 2020, 3020), [counted("2027-03-01", sprouted)]),
    jar_of(2, label(:bean, year, 9000)),
    jar_of(3, label(:bean, 2026, 20)),
  ])

  expect found.jars.map(it => it.forecast.jar.number)
    == if is_above { [3, 2, 1] } else { [3, 1, 2] }
  expect part_of(1, found).waiting_for == if is_awaited { [2, 3][..] } else { [3] }
}

test "a jar that has just sprouted nothing isn't lent, and doesn't hold the reserve" {
  tests = [counted("2025-02-01", 19), counted("2026-02-01", 19), counted("2027-02-01", 0, sown: 10)]
  living = jar_of(2, label(:tomato, 2021), [counted("2027-02-01", 17)])
  var jars: List<Jar> = [jar_of(1, label(:tomato, 2024), tests), living]

  // The library's other tomatoes keep well.
  other = jar.Label { ..label(:tomato, 2019), variety: Variety { crop: :tomato, name: "Other" } }
  for number in 3..=6 {
    jars.push(jar_of(number, other, [counted("2026-02-01", 17)]))
  }

  found = all(jars, today).first_where(plan => plan.variety.name == "Test") else panic("no plan")
  uses = found.jars.map(it => (it.forecast.jar.number, it.share.held > 0, it.share.packets > 0))
  expect uses == [(2, true, true), (1, false, false)]
}

test "jars share a plan only if both their crop and their name agree" {
  (beans, peas) = (label(:bean, 2026, 30), label(:pea, 2026, 700))
  runners = jar.Label {
    ..label(:bean, 2022, 900),
    variety: Variety { crop: :bean, name: "Runner" },
  }

  jars = [jar_of(1, beans), jar_of(2, peas), jar_of(3, runners), jar_of(4, label(:bean, 2025, 5))]
  plans = all(jars, today)
  expect plans.map(plan => plan.jars.map(it => it.forecast.jar.number)) == [[1, 4], [3], [2]]
  expect plans.map(plan => (plan.seeds(), plan.urgency()))
    == [(35, :at_risk), (900, :this_season), (700, :safe)]
  expect all([], today).is_empty()
}

test "an empty variety stays on the list" {
  emptied = only_plan([jar_of(1, label(:bean, 2026, 30), [sent("2027-02-01")])])
  expect emptied.urgency() == :gone and emptied.must_regrow()
}

test "an empty jar isn't the best jar" {
  emptied = jar_of(2, label(:bean, 2026, 30), [sent("2027-02-01")])
  expect only_plan([jar_of(1, label(:bean, 2022)), emptied]).best_rate_in(2028) == 41
}

type Year = Int where 2018 <= it <= 2026
type Sprouted = Int where 0 <= it <= 20
type Filling = Int where 20 <= it <= 900

test "lending every suggested packet never puts a variety on the list, or frees more to lend" (
  crop: Crop,
  drawn: List<(Year, Filling, Sprouted?)>,
) {
  var jars = List<Jar>()
  for (year, seeds, sprouted) in drawn {
    tests: List<Entry> = if sprouted is some(count) { [counted("2027-02-01", count)] } else { [] }
    jars.push(jar_of(jars.size + 1, label(crop, year, seeds), tests))
  }

  if jars.is_empty() { return }
  before = only_plan(jars)
  for it in before.jars {
    if it.share.packets == 0 { continue }
    loan = Entry { day: today, use: :lent(it.share.packets, it.share.packet_size, "") }
    jars[it.forecast.jar.number - 1].log(loan, today)
  }

  after = only_plan(jars)
  needed = reserve_of(before.variety)
  expect after.must_regrow() == before.must_regrow()
  expect after.seedlings_in(2028) >= min(needed, before.seedlings_in(2028))
  expect after.jars.all(it => it.share.packets == 0)
}

type Uncounted = untested | waiting | spoiled
type Checked = sprouted(Sprouted) | uncounted(Uncounted)
data Drawn { year: Year, seeds: Filling, checked: Checked, is_returned: Bool }
type Shelf = List<Drawn> where 1 <= it.size <= 5

fn drawn_jar(number: Int, crop: Crop, drawn: Drawn) -> Jar {
  outcomes: List<Outcome> = match drawn.checked {
    :sprouted(count) => [:sprouted(count)]
    :uncounted(:untested) => []
    :uncounted(:waiting) => [:waiting]
    :uncounted(:spoiled) => [:spoiled]
  }

  tests = outcomes.map(outcome => Entry { day: today, use: :tested(Towel { sown: 20, outcome }) })
  origin: Origin = if drawn.is_returned and number > 1 { :returned(1, today) } else { :donated }
  jar_of(number, label(crop, drawn.year, drawn.seeds), tests, origin)
}

fn drawn_jars(crop: Crop, shelf: [Drawn]) -> List<Jar> {
  List.filled_by(shelf.size, i => drawn_jar(i + 1, crop, shelf[i]))
}

fn part_of(number: Int, found: Plan) -> JarPlan {
  found.jars.first_where(it => it.forecast.jar.number == number) else panic("no such jar")
}

test "shelving an uncounted jar never lowers another's reserve, or adds to its packets" (
  crop: Crop,
  shelf: Shelf,
  fresh: (Year, Filling, Uncounted, Bool),
) {
  added = Drawn {
    year: fresh.0,
    seeds: fresh.1,
    checked: :uncounted(fresh.2),
    is_returned: fresh.3,
  }

  later = only_plan(drawn_jars(crop, shelf + [added]))
  for before in only_plan(drawn_jars(crop, shelf)).jars {
    after = part_of(before.forecast.jar.number, later)
    expect after.share.held >= before.share.held and after.share.packets <= before.share.packets
  }
}

test "a jar has the share that it would have without the other uncounted jars" (
  crop: Crop,
  shelf: Shelf,
) {
  jars = drawn_jars(crop, shelf)
  for it in only_plan(jars).jars {
    number = it.forecast.jar.number
    kept = jars.filter(other => {
      other.number == number or shelf[other.number - 1].checked is :sprouted(_)
    })

    alone = only_plan(kept)
    expect it.share == part_of(number, alone).share
    expect it.share.packets == 0 or not alone.must_regrow()
  }
}

test "an uncounted jar is due now if it can spare ten seeds or has a hundred, and isn't on a towel" (
  crop: Crop,
  shelf: Shelf,
) {
  found = only_plan(drawn_jars(crop, shelf))
  for it in found.jars {
    (number, seeds) = (it.forecast.jar.number, it.forecast.jar.seeds())
    is_due = shelf[number - 1].checked is :uncounted(:untested | :spoiled)
      and (seeds - it.share.held >= 10 or seeds >= 100)

    expect found.first_tests().any(due => due.forecast.jar.number == number) == is_due
    expect it.share.tests_reserve() == (is_due and seeds - it.share.held < 10)
    if is_due { expect it.retest()?.day == today }
  }
}

test "a jar is waiting just when it holds more or lends less than if all seed were trusted" (
  crop: Crop,
  shelf: Shelf,
) {
  found = only_plan(drawn_jars(crop, shelf))
  var missing = 2 * crop.plants * 100
  for it in found.jars {
    (share, given) = (it.share, it.share.stock)
    var held = 0
    while missing > 0 and held < given.seeds {
      (held, missing) = (held + 1, missing - given.cautious)
    }

    spare = given.seeds - held
    for_test = [given.test_wanted, 10].first_where(size => size <= spare) else 0
    is_lent = not found.must_regrow() and share.packet_size > 0
    packets = if is_lent { (spare - for_test) / share.packet_size } else { 0 }

    expect it.waiting_for.is_empty() == (share.held <= held and share.packets >= packets)
    for number in it.waiting_for {
      expect number != it.forecast.jar.number and shelf[number - 1].checked is :uncounted(_)
    }
  }
}

test "any library that a backup could hold has plans, however odd its dates" (jars: List<Jar>) {
  expect all(jars, today).sum(plan => plan.jars.size) == jars.size
}
