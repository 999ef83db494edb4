import json { Json }
import ./crops { Crop }
import ./fixtures { date, jar_of, label, today }
import ./jar { Entry, HarvestYear, Label, Origin }
import ./library { Harvest, Library, Sending }
import ./plan
import ./progress
import ./sample

data OlderJar { number: Int, label: Label, origin: Origin, entries: List<Entry> }
data Older { jars: List<OlderJar>, next_number: Int }
Older is Json

// The jars, numbered in order, as they'd have been saved before there were grow-outs.
pub fn older_text(jars: [Jar]) -> Text {
  unmarked = List.filled_by(jars.size, i => {
    entries = jars[i].entries.map(entry => Entry { ..entry, grow_out: none })
    OlderJar { number: i + 1, label: jars[i].label, origin: jars[i].origin, entries }
  })

  json.encode(Older { jars: unmarked, next_number: jars.size + 1 })
}

test "any older library opens with the records that it had, however odd its dates" (
  jars: List<Jar>,
) {
  text = older_text(jars)
  library = json.decode<Library>(text)
  expect older_text(library.jars) == text
  expect json.decode<Library>(json.encode(library)) == library

  found = progress.all(library, plan.all(library.jars, today).flat_map(it => it.jars), today)
  expect found.sum(it => it.seeds())
    == jars.sum(it => it.entries.filter(entry => entry.is_sending()).sum(entry => entry.seeds()))
}

test "the sample as it was saved before opens as today's sample, in any month" {
  library = sample.as_of(Date { year: 2027, month: each(1..=12), day: 1 })
  expect json.decode<Library>(older_text(library.jars)) == library
}

fn sent(day: Str, grower: Str) -> Entry {
  Entry { day: date(day), use: :sent_to_regrow(10, grower) }
}

fn came_back(day: Str, grower: Str, year: HarvestYear, crop: Crop = :bean) -> Jar {
  jar_of(0, Label { ..label(crop, year), grower }, origin: :returned(1, date(day)))
}

// Each grow-out's due year, its seeds from jar 1, and the jar that ended it.
fn opened(sendings: [Entry], returns: [Jar], crop: Crop = :bean) -> List<(Int, Int, Int?)> {
  library = json.decode<Library>(older_text([jar_of(1, label(crop, 2020), sendings)] + returns))
  library.grow_outs.map(it => {
    (it.due_year(), library.jars[0].seeds_sent_to(it.number), it.returned_jar())
  })
}

test "an older sending of a crop that takes two years is given them" {
  expect opened([sent("2026-03-01", "Tom")], [], crop: :parsnip) == [(2027, 10, none)]
}

test "an older return ends the oldest grow-out of its own variety and grower that its year allows" {
  sendings = [sent("2026-03-01", "Ada"), sent("2025-03-01", "Ada")]
  expect opened(sendings, [came_back("2026-10-01", "ADA ", 2026)])
    == [(2025, 10, some(2)), (2026, 10, none)]
  expect opened(sendings, [
    came_back("2026-10-01", "Ada", 2025), came_back("2026-10-02", "Ada", 2025),
  ]) == [(2025, 10, some(2)), (2026, 10, none)]

  unrelated = each(
    came_back("2026-10-01", "Bo", 2026),
    came_back("2026-10-01", "", 2026),
    came_back("2026-10-01", "Ada", 2024),
    came_back("2026-10-01", "Ada", 2026, crop: :pea),
  )

  expect opened(sendings, [unrelated]) == [(2025, 10, none), (2026, 10, none)]
}

test "older sendings go before that day's returns, and one from the next day starts afresh" {
  sendings = [sent("2026-08-02", "Ada"), sent("2026-08-01", "ada"), sent("2025-10-01", "Ada")]
  expect opened(sendings, [came_back("2026-08-01", "Ada", 2026)])
    == [(2026, 20, some(2)), (2026, 10, none)]
  expect opened(sendings, [came_back("2026-08-01", "Ada", 2025)]) == [(2026, 30, none)]
}

type Pick = Int where 0 <= it <= 2

// Sendings and returns of two crops, by two growers, on days either side of a season's turn.
data Happening { is_return: Bool, jar: Pick, grower: Pick, year: Pick, day: Pick }

test "an older library opens as if its records were entered by day, sendings first" (
  happenings: List<Happening>,
) {
  var library = Library()
  for crop in [Crop.bean, :bean, :leek] { _ = library.add(label(crop, 2020, 900_000), today) }
  for it in happenings.sorted_by(it => (it.day, it.is_return, it.jar)) {
    (parent, grower) = (it.jar + 1, ["Ada", "ada", "Bo"][it.grower])
    day = date(["2025-10-01", "2026-08-31", "2026-09-01"][it.day])
    if not it.is_return {
      _ = library.send(
        Sending { jar: parent, seeds: 9, grower, day, takes_two_years: parent == 3 },
        day,
      )
      continue
    }

    year = min(2024 + it.year, day.year)
    oldest = library.grow_outs.first_where(found => {
      found.is_open()
        and (found.grower == "Bo") == (grower == "Bo")
        and (found.main_jar(library.jars).number == 3) == (parent == 3)
        and found.last_sent(library.jars).year <= year
    })

    _ = if oldest is some(found) {
      library.bring_home(found.number, year, 90, grower, day)
    } else {
      library.take_back(Harvest { parent, year, seeds: 90, grower }, day)
    }
  }

  expect json.decode<Library>(older_text(library.jars)) == library
}
