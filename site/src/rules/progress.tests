import ./fixtures { counted, date, today }
import ./jar { Label, Seeds }
import ./library { Sending }
import ./sample

fn send(edit library: Library, jar: Int, seeds: Seeds, grower: Str, day: Str = "2027-03-01") {
  takes_two_years = library.jars[jar - 1].label.variety.crop.is_biennial()
  _ = library.send(Sending { jar, seeds, grower, day: date(day), takes_two_years }, date(day))
}

fn open_on(day: Date, library: Library) -> List<Progress> {
  still_open(all(library, plan.all(library.jars, day).flat_map(it => it.jars), day))
}

fn with_growers(day: Date, library: Library) -> List<Text> {
  open = open_on(day, library)
  plan.all(library.jars, day)
    .filter(it => is_with_grower(it.variety, open))
    .map(it => it.variety.name)
    .sorted()
}

test "plants are added up before they're rounded down, and two growers' aren't added together" {
  var library = sample.as_of(today)
  send(edit library, 13, 123, "Priya")
  (grower, plants, placed) =
    each(("priya", "19 100", "Fish, Glass Gem"), ("Tom", "19 99 0", "Fish"))
  send(edit library, 13, 1, grower)
  expect open_on(today, library).map(it => "{it.plants}").join(" ") == plants
  expect with_growers(today, library).join(", ") == placed
}

test "a grow-out keeps its plants as time passes, and counts through its last day" {
  var library = sample.as_of(today)
  send(edit library, 12, 250, "Tom")
  (day, placed) = each(
    ("2027-12-31", "Fish, Hollow Crown"),
    ("2028-01-01", "Hollow Crown"),
    ("2028-12-31", "Hollow Crown"),
    ("2029-01-01", ""),
  )

  expect open_on(date(day), library).map(it => it.plants) == [19, 125]
  expect with_growers(date(day), library).join(", ") == placed
}

test "seed that's sent after May 1 is reckoned on its own day" {
  var library = sample.as_of(today)
  send(edit library, 12, 100, "Tom")
  send(edit library, 12, 100, "Tom", "2027-08-31")
  rate = forecast.all(library.jars, today)[11].on(date("2027-08-31")).likely
  expect rate < 45 and open_on(today, library)[1].plants == 50 + rate
}

test "a later test changes a grow-out's plants" {
  var library = sample.as_of(today)
  library.log(5, counted("2027-03-01", 2), today)
  expect open_on(today, library).map(it => (it.plants, it.is_short)) == [(9, true)]
}

test "a jar whose label now gives another variety adds no plants" {
  var library = sample.as_of(today)
  send(edit library, 1, 20, "Walter")
  send(edit library, 16, 20, "Walter")
  expect open_on(today, library)[1].plants == 25

  crossed = Variety { crop: :bean, name: "Marisol's Cross" }
  library.relabel(16, Label { ..library.jars[15].label, variety: crossed }, today)
  walters = open_on(today, library)[1]
  expect (walters.variety.name, walters.plants, walters.portions.size) == ("Trail of Tears", 6, 2)
}

test "open grow-outs go by due date, then the day first sent, then grower" {
  var library = sample.as_of(today)
  send(edit library, 12, 9, "Tom", "2026-09-01")
  for grower in ["Zoe", "ada", "Yan", "Bo"] { send(edit library, 2, 9, grower) }
  send(edit library, 2, 9, "Yan", "2027-02-01")
  send(edit library, 2, 9, "Ruby", "2026-08-31")
  expect open_on(today, library).map(it => it.grow_out.grower)
    == ["Ruby", "Yan", "Deon", "ada", "Bo", "Zoe", "Tom"]
}

test "a variety is with a grower even if that emptied its jar" {
  var library = sample.as_of(today)
  send(edit library, 2, library.jars[1].seeds(), "Ruby")
  expect with_growers(today, library) == ["Aunt Ruby's Green", "Fish"]
}

test "seed that goes out again on the day that it came back is with a grower" {
  var library = sample.as_of(today)
  fresh = library.bring_home(2, 2027, 300, "Deon", today)
  expect with_growers(today, library).is_empty()
  send(edit library, fresh, 40, "Deon")
  expect with_growers(today, library) == ["Fish"]
}
