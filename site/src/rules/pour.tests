import json
import ./crops { Variety }
import ./fixtures { counted, date, label, today }
import ./jar { HarvestYear, Label, Towel }
import ./library { Harvest, Library, Sending }

// Beans of one year. Each jar is the seeds that it has left, and how many of 20 sprouted today.
fn shelf_of(year: HarvestYear, jars: [(Int, Sprouted)]) -> Library {
  var library = Library()
  for (seeds, sprouted) in jars {
    number = library.add(label(:bean, year, seeds + 20), today)
    library.log(number, counted("2027-03-01", sprouted), today)
  }

  library
}

fn two_jars() -> Library { shelf_of(2024, [(180, 18), (130, 18)]) }

fn counts(library: Library) -> List<Int> { library.jars.map(it => it.seeds()) }

fn discard(edit library: Library, number: Int, seeds: Seeds) {
  library.log(number, Entry { day: today, use: :discarded(seeds) }, today)
}

test "a pour moves all of the seed, and either line takes it back" {
  var library = two_jars()
  expect library.pour(2, 1, today) == Pour { from: 2, into: 1, seeds: 130, day: today }
  expect counts(library) == [310, 0]

  shelved = copy library.jars[each(0, 1)]
  library.erase_pour(of_line(shelved.number, shelved.entries[1]) else panic("it isn't a pour"))
  expect library == two_jars()
}

test "a pour needs seed, another jar of its variety, and a day after the harvest" {
  var library = two_jars()
  _ = library.add(label(:pea, 2024), today)
  _ = library.add(label(:bean, 2024), today)
  library.log(4, counted("2027-03-01", 18), today)
  discard(edit library, 2, 130)
  before = copy library
  expect library.pour(2, 1, today) fails Refusal.too_few_seeds(0)
  expect library.pour(1, 1, today) fails Refusal.same_jar
  expect library.pour(1, 3, today) fails Refusal.different_varieties
  expect library.pour(1, 9, today) fails Refusal.no_such_jar
  expect library.pour(9, 1, today) fails Refusal.no_such_jar
  expect library.pour(1, 4, date("2023-12-31")) fails Refusal.before_harvest
  expect library.pour(4, 1, date("2023-12-31")) fails Refusal.before_harvest
  expect library == before
}

test "a pour isn't taken back twice, or into a jar that has since been filled" {
  var library = two_jars()
  made = library.pour(2, 1, today)
  _ = library.add(label(:bean, 2024, 999_891), today)
  library.log(3, counted("2027-03-01", 18), today)
  filling = library.pour(3, 2, today)
  before = copy library
  expect library.erase_pour(made) fails Refusal.too_many_seeds(2, 1_000_001)
  expect library == before

  library.erase_pour(filling)
  library.erase_pour(made)
  expect library.erase_pour(made) fails Refusal.no_such_entry
  expect counts(library) == [180, 130, 999_871]
}

test "erasing one of two equal pours leaves the other in both logs" {
  var library = two_jars()
  made = library.pour(2, 1, today)
  library.relabel(2, label(:bean, 2024, 280), today)
  expect library.pour(2, 1, today) == made
  library.erase_pour(made)
  expect counts(library) == [310, 130]
  expect library.jars.map(it => it.entries.count(entry => entry.is_pour())) == [1, 1]
}

test "a poured jar keeps its grow-out, and a pour is taken back though a label has changed" {
  var library = two_jars()
  sending = Sending { jar: 2, seeds: 30, grower: "Ada", day: today, takes_two_years: false }
  _ = library.send(sending, today)
  before = copy library.grow_outs
  made = library.pour(2, 1, today)
  expect library.grow_outs == before and before[0].main_jar(library.jars).number == 2
  expect library.remove(2) fails Refusal.with_growers(["Ada"])

  renamed = Label { ..label(:bean, 2024, 200), variety: Variety { crop: :bean, name: "Other" } }
  library.relabel(1, renamed, today)
  library.erase_pour(made)
  expect counts(library) == [180, 100]
}

test "returned seed is never poured or poured into, even beside its own year or other returns" {
  var library = two_jars()
  harvest = Harvest { parent: 1, year: each(2024, 2026), seeds: 100, grower: "" }
  for _ in 0..2 {
    library.log(library.take_back(harvest, today), counted("2027-03-01", 18), today)
  }

  expect library.pour(3, 1, today) fails Refusal.mixes_returned_seed(3)
  expect library.pour(1, 3, today) fails Refusal.mixes_returned_seed(3)
  expect library.pour(4, 3, today) fails Refusal.mixes_returned_seed(4)
  expect library.pour(2, 1, today) succeeds
}

test "uncounted seed can't go in with a towel that's counted, but can the other way" {
  outcome = each(jar.Outcome.sprouted(18), :spoiled)
  var library = Library()
  for _ in 0..2 { _ = library.add(label(:bean, 2024), today) }
  library.log(1, Entry { day: today, use: :tested(Towel { sown: 20, outcome }) }, today)
  library.log(2, Entry { day: today, use: :tested(Towel { sown: 20, outcome: :spoiled }) }, today)

  var other_way = copy library
  expect other_way.pour(1, 2, today) succeeds
  if outcome == :spoiled {
    expect library.pour(2, 1, today) succeeds
  } else {
    expect library.pour(2, 1, today) fails Refusal.mixes_uncounted_seed(2, 1)
  }
}

test "a waiting towel stops a pour either way, whether or not its jar has been counted" {
  var library = Library()
  for _ in 0..2 { _ = library.add(label(:bean, 2024), today) }
  if each(false, true) { library.log(1, counted("2027-02-01", 0), today) }
  library.log(1, Entry { day: today, use: :tested(Towel { sown: 20, outcome: :waiting }) }, today)
  expect library.pour(1, 2, today) fails Refusal.towel_waiting(1)
  expect library.pour(2, 1, today) fails Refusal.towel_waiting(1)
}

test "a saved pour's waiting towel and earlier test still open, and can be counted or erased" {
  waiting = `{"day":"2027-02-20","use":{"tested":{"sown":10,"outcome":"waiting"}}}`
  line = `{"day":"2027-03-01","use":{"poured_in":[150,2]}}`
  earlier = `{"day":"2027-02-01","use":{"tested":{"sown":20,"outcome":{"sprouted":19}}}}`
  var library = json.decode<Library>(backup.replace(line, "{waiting},{line},{earlier}"))
  expect counts(library) == [320, 0] and library.misdated(today).is_empty()
  library.settle(1, date("2027-02-20"), Towel { sown: 10, outcome: :waiting }, :sprouted(9))
  library.erase(1, counted("2027-02-01", 19))
  library.erase_pour(Pour { from: 2, into: 1, seeds: 150, day: today })
  expect counts(library) == [190, 150]
}

test "jars of different years are refused for that, whatever their towels and rates" {
  outcome = each(jar.Outcome.waiting, :spoiled, :sprouted(0), :sprouted(18))
  var library = two_jars()
  _ = library.add(label(:bean, 2023), today)
  library.log(3, Entry { day: today, use: :tested(Towel { sown: 20, outcome }) }, today)
  expect library.pour(3, 1, today) fails Refusal.mixes_harvest_years(2023, 2024)
  expect library.pour(1, 3, today) fails Refusal.mixes_harvest_years(2024, 2023)
}

// Of 2024's seed, this is just enough for the reserve.
const good_jar: (Int, Sprouted) = (60, 18)

test "nearly dead seed isn't mixed with good seed either way, however much or little there is" {
  var library = shelf_of(2024, [good_jar, (each(1000, 1, 0), 2)])
  expect library.pour(2, 1, today) fails Refusal.mixes_weaker_seed(2, 5, 1, 64)
  expect library.pour(1, 2, today) fails Refusal.mixes_weaker_seed(2, 5, 1, 64)
}

test "seed that's a little weaker can be poured" {
  (year, sprouted) = each((2024, 16), (2023, 17))
  var library = shelf_of(year, [good_jar, (1000, sprouted)])
  expect library.pour(2, 1, today) succeeds
}

test "a best estimate that ties with the low end of the other jar's range is enough" {
  var library = shelf_of(2026, [good_jar, (100, 15)])
  rates = forecast.all(library.jars, today).map(it => it.in_season(2028))
  expect rates[0].low == 72 and rates[1].likely == 72
  (from, into) = each((1, 2), (2, 1))
  expect library.pour(from, into, today) succeeds
}

type Year = Int where 2018 <= it <= 2026
type Sprouted = Int where 0 <= it <= 20
type Handful = Int where 1 <= it <= 2000

test "after a pour and every suggested packet, the mix that's left should still fill the reserve" (
  year: Year,
  seeds: Handful,
  sprouted: Sprouted,
) {
  var library = shelf_of(year, [good_jar, (seeds, sprouted)])
  hundredths =
    forecast.all(library.jars, today).sum(it => it.jar.seeds() * it.in_season(2028).likely)
  (from, into) = each((1, 2), (2, 1))
  _ = library.pour(from, into, today) catch :mixes_weaker_seed(_, _, _, _)
      | :takes_variety_off_list {
    return
  }

  for it in plan.all(library.jars, today)[0].jars {
    expect it.share.packets == 0 or it.share.left() * hundredths >= 40 * 100 * (seeds + good_jar.0)
  }
}

// These are near enough to each other, and to the list to regrow, that any answer is common.
type NearList = Int where 2022 <= it <= 2024
type Middling = Int where 10 <= it <= 16
type Fifties = Int where 1 <= it <= 6
type Pinch = Int where 0 <= it <= 50
type SmallJars = List<(Pinch, Middling)> where it.size <= 2

fn is_listed(library: Library) -> Bool { plan.all(library.jars, today)[0].must_regrow() }

test "a pour is taken just when each jar is within the other's range, and the list would keep it" (
  year: NearList,
  first: (Fifties, Middling),
  second: (Fifties, Middling),
  others: SmallJars,
) {
  rest = others.map(((seeds, sprouted)) => (Int(seeds), Sprouted(sprouted)))
  (poured, held) = (first.0 * 50, second.0 * 50)
  (from_sprouted, into_sprouted) = (Sprouted(first.1), Sprouted(second.1))
  var library = shelf_of(year, [(poured, from_sprouted), (held, into_sprouted)][..] + rest)
  if_poured = shelf_of(year, [(0, from_sprouted), (held + poured, into_sprouted)][..] + rest)
  rates = forecast.all(library.jars, today).map(it => it.in_season(2028))
  are_alike = rates[0].likely >= rates[1].low and rates[1].likely >= rates[0].low
  if are_alike and (is_listed(if_poured) or not is_listed(library)) {
    expect library.pour(1, 2, today) succeeds
  } else {
    expect library.pour(1, 2, today) fails
  }
}

// People keep their backups for years, so this text mustn't change.
const backup = [
  `{"jars":[{"number":1,"label":{"variety":{"crop":"bean","name":"Test"},"harvest_year":2024,`,
  `"first_count":200,"grower":""},"origin":"donated",`,
  `"entries":[{"day":"2027-03-01","use":{"poured_in":[150,2]}}]},`,
  `{"number":2,"label":{"variety":{"crop":"bean","name":"Test"},"harvest_year":2024,`,
  `"first_count":150,"grower":""},"origin":"donated",`,
  `"entries":[{"day":"2027-03-01","use":{"poured_out":[150,1]}}]}],`,
  `"next_number":3,"grow_outs":[],"next_grow_out":1}`,
].join("")

test "a backup's pour opens, and is written back the same" {
  library = json.decode<Library>(backup)
  expect counts(library) == [350, 0] and json.encode(library) == backup
}

test "lines that were edited not to match can't be erased, which would make or lose seed" {
  var library = json.decode<Library>(backup.replace("[150,2]", each("[149,2]", "[150,1]")))
  before = copy library
  for shelved in before.jars {
    half = of_line(shelved.number, shelved.entries[0]) else panic("it isn't a pour")
    expect library.erase_pour(half) fails
  }

  expect library == before
}

// A plain model of the counts under "Pours" in README.md. It stores each jar's count, and each pour
// once.
data Modeled { first: Int, seeds: Int, is_shelved: Bool = true }
data Model { jars: List<Modeled>, pours: List<(Int, Int, Int)> = [] }

type Pick = Int where 0 <= it <= 2

// Counts go in steps of a fifth of a million, so that jars often run out or overflow.
type Fifths = Int where 1 <= it <= 5

type Step =
  | pour(from: Pick, into: Pick)
  | erase_pour(Pick, is_from_receiver: Bool)
  | discard(Pick, Fifths)
  | erase_discard(Pick)
  | correct(Pick, Fifths)
  | remove(Pick)

// The model takes every step, so one that should be refused leaves it unsound, or has `named` a jar
// that's gone.
fn step_in_both(edit library: Library, edit model: Model, edit named: List<Int>, step: Step) {
  match step {
    :pour(from, into) => {
      seeds = model.jars[from].seeds
      model.jars[from].seeds -= seeds
      model.jars[into].seeds += seeds
      model.pours.push((from, into, seeds))
      named = [from, into]
      _ = library.pour(from + 1, into + 1, today)
    }
    :erase_pour(pick, is_from_receiver) => if not model.pours.is_empty() {
      (from, into, seeds) = model.pours.remove(pick % model.pours.size)
      model.jars[from].seeds += seeds
      model.jars[into].seeds -= seeds
      named = [from, into]
      made = if is_from_receiver {
        of_line(into + 1, Entry { day: today, use: :poured_in(seeds, from + 1) })
      } else {
        of_line(from + 1, Entry { day: today, use: :poured_out(seeds, into + 1) })
      }

      library.erase_pour(made else panic("it isn't a pour"))
    }
    :discard(at, fifths) => {
      model.jars[at].seeds -= fifths * 200_000
      named = [at]
      discard(edit library, at + 1, fifths * 200_000)
    }
    :erase_discard(at) => {
      entry = library.jar(at + 1)?.entries.first_where(it => not it.is_pour()) else return
      model.jars[at].seeds += entry.seeds()
      library.erase(at + 1, entry)
    }
    :correct(at, fifths) => {
      model.jars[at].seeds += fifths * 200_000 - model.jars[at].first
      model.jars[at].first = fifths * 200_000
      named = [at]
      library.relabel(at + 1, label(:bean, 2024, fifths * 200_000), today)
    }
    :remove(at) => {
      model.jars[at].is_shelved = false
      named = [at]
      library.remove(at + 1)
    }
  }
}

fn Model.is_sound(self) -> Bool {
  @jars.all(it => 0 <= it.seeds <= 1_000_000)
    and @pours.all(((from, into, seeds)) => from != into and seeds > 0)
}

// The jar's pours, as the other jar's number and the seeds that this one gained.
fn Model.lines(self, at: Int) -> List<(Int, Int)> {
  given = @pours.filter(it => it.0 == at).map(it => (it.1 + 1, -it.2))
  (given + @pours.filter(it => it.1 == at).map(it => (it.0 + 1, it.2))).sorted()
}

fn lines(of: Jar) -> List<(Int, Int)> {
  of.entries
    .filter_map(entry => match entry.use {
      :poured_out(seeds, into) => (into, -seeds)
      :poured_in(seeds, from) => (from, Int(seeds))
      else => none
    })
    .sorted()
}

type Steps = List<Step> where it.size <= 30

test "pours agree with a plain model, whatever is poured, used, erased, corrected or removed" (
  steps: Steps,
) {
  var library = Library(), model = Model { jars: [] }
  for seeds in [Seeds(600_000), 200_000, 400_000] {
    _ = library.add(label(:bean, 2024, seeds), today)
    model.jars.push(Modeled { first: seeds, seeds })
  }

  for step in [Step.pour(1, 0)][..] + steps {
    before = copy library
    var proposed = copy model, named = List<Int>()
    is_taken = {
      step_in_both(edit library, edit proposed, edit named, step)
      true
    } catch _ {
      false
    }

    expect is_taken == (proposed.is_sound() and named.all(at => model.jars[at].is_shelved))
    if is_taken { model = proposed } else { expect library == before }
    for at, it in model.jars {
      expect library.jar(at + 1).map(found => (found.seeds(), lines(found)))
        == if it.is_shelved { some((it.seeds, model.lines(at))) } else { none }
    }
  }

  expect json.decode<Library>(json.encode(library)) == library
}

// A second model, of when seed may be poured and tested. No towel is counted, so jars of one year
// are rated alike. Days count from today.
data Dated { year: Int = 2024, seeds: Int = 50, waiting: Int = 0, poured_in_on: List<Int> = [] }

type DaysAgo = Int where 0 <= it <= 2

type DatedStep =
  | next_day
  | pour(from: Pick, into: Pick)
  | erase_last_pour
  | sow(Pick, DaysAgo)
  | spoil(Pick)
  | correct_year(Pick)

type DatedSteps = List<DatedStep> where it.size <= 25

fn day_after(days: Int) -> Date { today.plus_days(days) else panic("off the calendar") }

test "pours and tests are taken just when a plain model of years, towels and days allows" (
  steps: DatedSteps,
) {
  var library = Library(), model = List.filled(3, Dated {}), now = 0, pours = List<Pour>()
  for _ in model { _ = library.add(label(:bean, 2024, 50), today) }
  towel = Towel { sown: 1, outcome: :waiting }
  for step in steps {
    match step {
      :next_day => now += 1
      :pour(from, into) => {
        (a, b) = (copy model[from], copy model[into])
        if from == into or a.seeds == 0 or a.year != b.year or a.waiting + b.waiting > 0 {
          expect library.pour(from + 1, into + 1, day_after(now)) fails
          continue
        }

        pours.push(library.pour(from + 1, into + 1, day_after(now)))
        model[from].seeds = 0
        model[into].seeds += a.seeds
        model[into].poured_in_on.push(now)
      }
      :erase_last_pour => if pours.last() is some(last)
          and last.seeds <= model[last.into - 1].seeds {
        made = pours.remove(pours.size - 1)
        library.erase_pour(made)
        model[made.from - 1].seeds += made.seeds
        model[made.into - 1].seeds -= made.seeds
        _ = model[made.into - 1].poured_in_on.pop()
      }
      :sow(at, days_ago) => {
        entry = Entry { day: day_after(now - days_ago), use: :tested(towel) }
        if model[at].seeds == 0 or model[at].poured_in_on.any(day => now - days_ago < day) {
          expect library.log(at + 1, entry, day_after(now)) fails
          continue
        }

        library.log(at + 1, entry, day_after(now))
        model[at].seeds -= 1
        model[at].waiting += 1
      }
      :spoil(at) => if model[at].waiting > 0 {
        sown = library.jars[at].entries.filter(it => it.use == :tested(towel))
        library.settle(at + 1, sown[0].day, towel, :spoiled)
        model[at].waiting -= 1
      }
      :correct_year(at) => {
        model[at].year = if model[at].year == 2024 { 2023 } else { 2024 }
        library.relabel(at + 1, label(:bean, model[at].year, 50), day_after(now))
      }
    }

    expect counts(library) == model.map(it => it.seeds)
  }
}
