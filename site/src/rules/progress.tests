import json
import ./fixtures { counted, date, label, today }
import ./jar { Label, Seeds }
import ./library { Sending }
import ./sample

fn send(edit library: Library, jar: Int, seeds: Seeds, grower: Str, day: Str = "2027-03-01") {
  takes_two_years = library.jars[jar - 1].label.variety.crop.is_biennial()
  _ = library.send(Sending { jar, seeds, grower, day: date(day), takes_two_years }, date(day))
}

fn open_on(day: Date, library: Library) -> List<Progress> {
  still_open(all(library, plan.all(library.jars, day).flat_map(it => it.jars), day))
}

fn with_growers(day: Date, library: Library) -> List<Text> {
  open = open_on(day, library)
  plan.all(library.jars, day)
    .filter(it => is_with_grower(it.variety, open))
    .map(it => it.variety.name)
    .sorted()
}

test "plants are added up before they're rounded down, and two growers' aren't added together" {
  var library = sample.as_of(today)
  send(edit library, 13, 123, "Priya")
  (grower, plants, placed) =
    each(("priya", "19 100", "Fish, Glass Gem"), ("Tom", "19 99 0", "Fish"))
  send(edit library, 13, 1, grower)
  expect open_on(today, library).map(it => "{it.plants}").join(" ") == plants
  expect with_growers(today, library).join(", ") == placed
}

test "a grow-out keeps its plants as time passes, and counts through its last day" {
  var library = sample.as_of(today)
  send(edit library, 12, 250, "Tom")
  (day, placed) = each(
    ("2027-12-31", "Fish, Hollow Crown"),
    ("2028-01-01", "Hollow Crown"),
    ("2028-12-31", "Hollow Crown"),
    ("2029-01-01", ""),
  )

  expect open_on(date(day), library).map(it => it.plants) == [19, 125]
  expect with_growers(date(day), library).join(", ") == placed
}

test "seed that's sent after May 1 is reckoned on its own day" {
  var library = sample.as_of(today)
  send(edit library, 12, 100, "Tom")
  send(edit library, 12, 100, "Tom", "2027-08-31")
  rate = forecast.all(library.jars, today)[11].on(date("2027-08-31")).likely
  expect rate < 45 and open_on(today, library)[1].plants == 50 + rate
}

test "a later test changes a grow-out's plants" {
  var library = sample.as_of(today)
  library.log(5, counted("2027-03-01", 2), today)
  expect open_on(today, library).map(it => (it.plants, it.is_short)) == [(9, true)]
}

test "a jar whose label now gives another variety adds no plants" {
  var library = sample.as_of(today)
  send(edit library, 1, 20, "Walter")
  send(edit library, 16, 20, "Walter")
  expect open_on(today, library)[1].plants == 25

  crossed = Variety { crop: :bean, name: "Marisol's Cross" }
  library.relabel(16, Label { ..library.jars[15].label, variety: crossed }, today)
  walters = open_on(today, library)[1]
  expect (walters.variety.name, walters.plants, walters.portions.size) == ("Trail of Tears", 6, 2)
}

test "open grow-outs go by due date, then the day first sent, then grower" {
  var library = sample.as_of(today)
  send(edit library, 12, 9, "Tom", "2026-09-01")
  for grower in ["Zoe", "ada", "Yan", "Bo"] { send(edit library, 2, 9, grower) }
  send(edit library, 2, 9, "Yan", "2027-02-01")
  send(edit library, 2, 9, "Ruby", "2026-08-31")
  expect open_on(today, library).map(it => it.grow_out.grower)
    == ["Ruby", "Yan", "Deon", "ada", "Bo", "Zoe", "Tom"]
}

test "a variety is with a grower even if that emptied its jar" {
  var library = sample.as_of(today)
  send(edit library, 2, library.jars[1].seeds(), "Ruby")
  expect with_growers(today, library) == ["Aunt Ruby's Green", "Fish"]
}

test "seed that goes out again on the day that it came back is with a grower" {
  var library = sample.as_of(today)
  returned = library.bring_home(2, 2027, 300, "Deon", today)
  expect with_growers(today, library).is_empty()
  send(edit library, returned, 40, "Deon")
  expect with_growers(today, library) == ["Fish"]
}

// A plain model of the rules under "Grow-outs" in README.md. Its grow-outs hold their own sendings,
// and it reads only labels and fits from the real library.
data Taken { jar: Int, seeds: Int, day: Date }

data Modeled {
  grower: Grower,
  season: Int,
  due: Int,
  taken: List<Taken>,
  is_open: Bool = true,
  came_back_as: Int? = none,
}

table Grower | typed: Text | person: Int {
  ada        | "Ada"       | 1
  ada_again  | "ADA "      | 1
  bo         | "Bo"        | 2
}

table Day   | text: Str    | season: Int {
  spring    | "2026-03-01" | 2026
  august    | "2026-08-31" | 2026
  september | "2026-09-01" | 2027
  last      | "2027-03-01" | 2027
}

type Pick = Int where 0 <= it <= 2
type Year = Int where 2025 <= it <= 2027

type Step =
  | send(jar: Pick, tens: Pick, Grower, Day, is_ticked: Bool)
  | send_more(jar: Pick, tens: Pick)
  | bring_home(Pick, Year)
  | record_failure(Pick, Day)
  | reopen(Pick)
  | erase(grow_out: Pick, sending: Pick)
  | remove(is_newest: Bool)
  | rename(jar: Pick)
  | redate(Year)

fn label_of(number: Int, library: Library) -> Label {
  (library.jar(number) else panic("no such jar")).label
}

fn Modeled.main(self) -> Int {
  given = @taken.map(
    it => (-@taken.filter(other => other.jar == it.jar).sum(other => other.seeds), it.jar)
  )
  given.sorted()[0].1
}

fn Modeled.last_day(self) -> Date { @taken.map(it => it.day).sorted()[@taken.size - 1] }

fn Modeled.plants(self, library: Library, forecasts: [Forecast]) -> Int {
  var total = 0
  for it in @taken {
    from = forecasts.first_where(found => found.jar.number == it.jar) else panic("no such jar")
    if from.jar.label.variety == label_of(@main(), library).variety {
      total += it.seeds * Forecast { ..from, today: it.day }.in_season(@season).likely
    }
  }

  total / 100
}

fn send_in_both(
  edit library: Library,
  edit model: List<Modeled>,
  jar: Pick,
  tens: Pick,
  grower: Grower,
  day: Day,
  is_ticked: Bool,
) {
  from = copy library.jars[jar % library.jars.size]
  taken = Taken { jar: from.number, seeds: 10 * (tens + 1), day: date(day.text) }
  if taken.day.year < from.label.harvest_year { return }

  joined = model.find_last_where(it => {
    it.is_open
      and it.grower.person == grower.person
      and it.season == day.season
      and label_of(it.main(), library).variety == from.label.variety
  })

  if joined is some(i) {
    model[i].taken.push(taken)
  } else {
    due = if is_ticked { day.season + 1 } else { day.season }
    model.push(Modeled { grower, season: day.season, due, taken: [taken] })
  }

  sending = Sending {
    jar: taken.jar,
    seeds: taken.seeds,
    grower: grower.typed,
    day: taken.day,
    takes_two_years: is_ticked,
  }

  _ = library.send(sending, today)
}

// Takes the step in both, and expects the library to refuse just what the model does.
fn step_in_both(edit library: Library, edit model: List<Modeled>, step: Step) {
  before = copy library
  newest = before.jars[before.jars.size - 1]
  var is_allowed = true
  is_taken = {
    match step {
      :send(jar, tens, grower, day, is_ticked) =>
        send_in_both(edit library, edit model, jar, tens, grower, day, is_ticked)
      :send_more(jar, tens) => send_in_both(edit library, edit model, jar, tens, :ada, :last, false)
      :bring_home(i, year) => if i < model.size {
        is_allowed = model[i].is_open and year >= model[i].last_day().year
        number = library.bring_home(before.grow_outs[i].number, year, 9000, "", today)
        expect library.jar(number)?.origin == :returned(model[i].main(), today)
        model[i] = Modeled { ..model[i], is_open: false, came_back_as: number }
      }
      :record_failure(i, day) => if i < model.size {
        is_allowed = model[i].is_open and date(day.text) >= model[i].last_day()
        library.record_failure(before.grow_outs[i].number, date(day.text), "", today)
        model[i].is_open = false
      }
      :reopen(i) => if i < model.size {
        is_allowed =
          not model[i].is_open and before.jars.all(it => it.number != model[i].came_back_as)
        library.reopen(before.grow_outs[i].number)
        model[i] = Modeled { ..model[i], is_open: true, came_back_as: none }
      }
      :erase(i, sending) => if i < model.size {
        taken = model[i].taken.remove(sending % model[i].taken.size)
        entry = before.jar(taken.jar)?.entries.first_where(it => {
          it.grow_out == before.grow_outs[i].number
            and it.day == taken.day
            and it.seeds() == taken.seeds
        })

        library.erase(taken.jar, entry else panic("the sending isn't in its jar's log"))
      }
      :remove(is_newest) => if before.jars.size > 1 {
        number = if is_newest { newest.number } else { before.jars[0].number }
        is_allowed = not model.any(it => it.is_open and it.taken.any(taken => taken.jar == number))
        library.remove(number)
        for edit it in model { it.taken.retain(taken => taken.jar != number) }
      }
      :rename(jar) => if before.jars.get(jar) is some(it) and it.origin is :donated {
        name = if it.label.variety.name == "Test" { "Other" } else { "Test" }
        library.relabel(
          it.number,
          Label { ..it.label, variety: Variety { crop: :bean, name } },
          today,
        )
      }
      :redate(year) => if newest.origin is :returned(parent, _) {
        is_allowed = model.all(it => it.came_back_as != newest.number or year >= it.last_day().year)
          and newest.entries.all(it => year <= it.day.year)
          and year >= (before.jar(parent)?.label.harvest_year else 0)
        library.relabel(newest.number, Label { ..newest.label, harvest_year: year }, today)
      }
    }

    true
  } catch _ {
    false
  }

  expect is_taken == is_allowed
  model.retain(it => not it.taken.is_empty())
}

type Steps = List<Step> where it.size <= 40

test "grow-outs agree with a plain model, whatever is sent, ended, erased or corrected" (
  steps: Steps,
) {
  set_time_limit(120s)
  var library = Library(), model = List<Modeled>()
  for year in [2021, 2023, 2025] { _ = library.add(label(:bean, year, 9000), today) }
  for step in [Step.send(0, 2, :ada, :spring, false), :send_more(1, 1)][..] + steps {
    step_in_both(edit library, edit model, step)
    expect library.grow_outs.map(it => (it.grower, it.due_year(), it.is_open(), it.returned_jar()))
      == model.map(it => (it.grower.typed, it.due, it.is_open, it.came_back_as))
  }

  expect json.decode<Library>(json.encode(library)) == library
  plans = plan.all(library.jars, today)
  (jar_plans, forecasts) = (plans.flat_map(it => it.jars), forecast.all(library.jars, today))
  found = all(library, jar_plans, today)
  expect found.map(it => (it.main_jar, it.seeds(), it.plants)) == model.map(
    it => (it.main(), it.taken.sum(taken => taken.seeds), it.plants(library, forecasts))
  )

  for variety in plans.map(it => it.variety) {
    expect is_with_grower(variety, still_open(found)) == model.any(it => {
      it.is_open
        and label_of(it.main(), library).variety == variety
        and it.due >= 2027
        and it.plants(library, forecasts) >= 20
    })
  }
}
