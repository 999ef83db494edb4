// A made-up library for a first visit. Its dates count back from today, so it never goes stale.
import time { Date }
import ./crops { Crop, Name, Variety }
import ./jar { Entry, HarvestYear, Label, Seeds, Towel, TowelSize, Use }
import ./library { Library, Sending }
import ./seasons

type When = winters_ago(Int) | days_ago(Int)

// A jar's age is the number of seasons since its harvest, so last autumn's is 1.
data Story { crop: Crop, name: Name, age: Int, seeds: Seeds, grower: Text, log: List<(When, Use)> }

fn towel(sprouted: Int, sown: TowelSize = 20) -> Use {
  :tested(Towel { sown, outcome: :sprouted(sprouted) })
}

fn counted(winters: Int, sprouted: Int, sown: TowelSize = 20) -> (When, Use) {
  (:winters_ago(winters), towel(sprouted, sown))
}

fn waiting(days: Int) -> (When, Use) {
  (:days_ago(days), :tested(Towel { sown: 20, outcome: :waiting }))
}

fn lent(winters: Int, packets: Seeds, seeds_each: Seeds) -> (When, Use) {
  (:winters_ago(winters), :lent(packets, seeds_each, "Seed swap"))
}

fn story(
  crop: Crop,
  name: Name,
  age: Int,
  seeds: Seeds,
  grower: Str,
  log: List<(When, Use)>,
) -> Story {
  Story { crop, name, age, seeds, grower, log }
}

const stories = [
  story(:bean, "Trail of Tears", 7, 600, "Walter", [
    counted(6, 19),
    lent(5, 6, 25),
    counted(4, 17),
    lent(3, 4, 30),
    counted(2, 12),
    (:winters_ago(1), :sent_to_regrow(60, "Marisol")),
    counted(1, 9),
  ]),
  story(:tomato, "Aunt Ruby's Green", 8, 280, "Ruby", [
    counted(6, 9, sown: 10),
    lent(5, 4, 20),
    counted(3, 8, sown: 10),
    counted(1, 5, sown: 10),
  ]),
  story(:tomato, "Cherokee Purple", 6, 700, "Walter", [
    counted(5, 19), lent(4, 8, 20), counted(3, 18), lent(2, 5, 20), counted(1, 17),
  ]),
  story(:squash, "Long Island Cheese", 5, 180, "Priya", [
    counted(4, 10, sown: 10),
    lent(3, 4, 10),
    counted(2, 9, sown: 10),
  ]),
  story(:pepper, "Fish", 5, 300, "Deon", [
    counted(4, 18),
    lent(3, 5, 15),
    counted(1, 12),
    (:days_ago(2), :sent_to_regrow(45, "Deon")),
  ]),
  story(:bean, "Mayflower", 4, 340, "Hannah", [lent(2, 2, 25)]),
  story(:lettuce, "Forellenschluss", 4, 2000, "Ingrid", [
    counted(3, 19), lent(2, 12, 50), counted(2, 18), waiting(8),
  ]),
  story(:bean, "Hidatsa Shield", 3, 500, "Walter", [
    counted(2, 19), lent(1, 4, 25), counted(1, 18),
  ]),
  story(:kale, "Lacinato", 3, 1500, "Ingrid", [counted(2, 19), lent(1, 14, 25), counted(1, 19)]),
  story(:pea, "Carlin", 3, 640, "Hannah", [counted(2, 18), lent(1, 5, 35), waiting(3)]),
  story(:tomato, "Black Krim", 3, 450, "Priya", [lent(1, 3, 20)]),
  story(:parsnip, "Hollow Crown", 2, 1200, "Tom", [counted(1, 16), lent(1, 5, 80)]),
  story(:corn, "Glass Gem", 2, 620, "Marisol", [counted(1, 18), lent(1, 5, 60)]),
  story(:carrot, "Oxheart", 2, 3000, "Tom", [lent(1, 6, 95), (:days_ago(30), towel(18))]),
  story(:sunflower, "Hopi Black Dye", 1, 520, "Deon", [(:days_ago(25), towel(19))]),
]

fn day_of(when: When, today: Date) -> Date {
  day = match when {
    :winters_ago(winters) => Date.of(seasons.season_of(today) - winters, 2, 15)
    :days_ago(days) => today.plus_days(-days)
  }

  day else panic("the sample's date is off the calendar")
}

fn harvest_year(age: Int, today: Date) -> HarvestYear { seasons.season_of(today) - age }

fn build(today: Date) -> Library {
  var built = Library()
  for told in stories {
    label = Label {
      variety: Variety { crop: told.crop, name: told.name },
      harvest_year: harvest_year(told.age, today),
      first_count: told.seeds,
      grower: told.grower,
    }

    number = built.add(label, today)
    for (when, use) in told.log {
      day = day_of(when, today)
      if use is :sent_to_regrow(seeds, grower) {
        _ = built.send(Sending { jar: number, seeds, grower, day, takes_two_years: false }, today)
      } else {
        built.log(number, Entry { day, use }, today)
      }
    }
  }

  // Marisol's beans were the first grow-out. They came back, so the first jar has a returned one
  // beside it.
  returned =
    built.bring_home(1, harvest_year(1, today), 800, "Marisol", day_of(:days_ago(60), today))
  built.log(returned, Entry { day: day_of(:days_ago(25), today), use: towel(20) }, today)
  built
}

pub fn as_of(today: Date) -> Library {
  build(today) catch _ { panic("the sample breaks the library's rules") }
}
