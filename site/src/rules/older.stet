// Works out the grow-outs of a library that was saved before there were any.
import time { Date }
import ./crops { Variety }
import ./grow_out { GrowOut }
import ./jar { Jar }
import ./seasons

// A sending from the jar at a position, or that jar's own return.
data Event { day: Date, position: Int, grower: Text, entry: Int? }

// An open grow-out's place in the list, and the year of its last sending so far.
data Open { at: Int, last_year: Int }

// Enters the sendings and returns in order, and marks each sending with its grow-out's number.
pub fn replay(edit jars: List<Jar>) -> List<GrowOut> {
  var grow_outs = List<GrowOut>()

  // The open grow-outs of each variety and grower, oldest first.
  var open = Map<(Variety, Text), List<Open>>()
  for event in events(jars) {
    (number, label) = (jars[event.position].number, copy jars[event.position].label)
    edit theirs = open.get_or_insert((label.variety, crops.name_key(event.grower)), [])
    if event.entry is some(entry) {
      // The days are in order, so only their newest can be of this season.
      season = seasons.season_of(event.day)
      if not (theirs.last() is some(newest) and grow_outs[newest.at].season == season) {
        theirs.push(Open { at: grow_outs.size, last_year: event.day.year })
        grow_outs.push(GrowOut {
          number: grow_outs.size + 1,
          grower: event.grower,
          season,
          takes_two_years: label.variety.crop.is_biennial(),
        })
      }

      edit joined = theirs[theirs.size - 1]
      joined.last_year = event.day.year
      jars[event.position].mark(entry, grow_outs[joined.at].number)
    } else if theirs.find_where(it => it.last_year <= label.harvest_year) is some(oldest) {
      grow_outs[theirs.remove(oldest).at].ending = :returned(number, event.day)
    }
  }

  grow_outs
}

// By day, with sendings first, and then as they are on the shelf and in the logs.
fn events(jars: [Jar]) -> List<Event> {
  var found = List<Event>()
  for position, shelved in jars {
    if shelved.origin is :returned(_, day) {
      found.push(Event { day, position, grower: shelved.label.grower, entry: none })
    }

    for i, entry in shelved.entries {
      if entry.use is :sent_to_regrow(_, grower) {
        found.push(Event { day: entry.day, position, grower, entry: i })
      }
    }
  }

  found.sorted_by(event => (event.day, event.entry is none))
}
