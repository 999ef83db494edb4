// Works out the grow-outs of a library that was saved before there were any.
import time { Date }
import ./crops { Variety }
import ./grow_out { GrowOut }
import ./jar { Jar }
import ./seasons

// Enters the sendings by day, and marks each with its grow-out's number.
pub fn replay(edit jars: List<Jar>) -> List<GrowOut> {
  var grow_outs = List<GrowOut>()

  // The positions of the open grow-outs of each variety and grower, oldest first.
  var open = Map<(Variety, Text), List<Int>>()
  for (day, position, at) in sendings(jars) {
    :sent_to_regrow(_, grower) = copy jars[position].entries[at].use else panic("not a sending")
    (variety, season) = (jars[position].label.variety, seasons.season_of(day))
    edit theirs = open.get_or_insert((variety, crops.name_key(grower)), [])
    if not theirs.any(i => grow_outs[i].season == season) {
      theirs.push(grow_outs.size)
      takes_two_years = variety.crop.is_biennial()
      grow_outs.push(GrowOut { number: grow_outs.size + 1, grower, season, takes_two_years })
    }

    // The days are in order, so this season's is their newest.
    jars[position].mark(at, grow_outs[theirs[theirs.size - 1]].number)
  }

  grow_outs
}

// The day of each sending, its jar's position, and its own in that jar's log.
fn sendings(jars: [Jar]) -> List<(Date, Int, Int)> {
  var found = List<(Date, Int, Int)>()
  for position, shelved in jars {
    for at, entry in shelved.entries {
      if entry.is_sending() { found.push((entry.day, position, at)) }
    }
  }

  found.sorted()
}
