// Which harvest years are possible. A jar's seed wasn't harvested:
//
// - in a year that's still to come
// - after a year in which it was used or came back
// - before the seed that it was grown from
// - before the year of the last sending to the grow-out that it ended.
//
// The second of those is about one jar alone, so `Jar.log` and `Jar.relabel` check it.
part of library

// No seed was used or came back before its harvest, and none is older than the seed that it was
// grown from, whose jar was shelved first.
internal spec fn has_possible_dates(jars: [Jar]) -> Bool {
  every shelved in jars {
    year = shelved.label.harvest_year
    (every entry in shelved.entries { year <= entry.day.year })
      and if shelved.origin is :returned(parent, day) {
        year <= day.year
          and parent < shelved.number
          and every source in jars { source.number != parent or source.label.harvest_year <= year }
      } else {
        true
      }
  }
}

// No jar that ended a grow-out was harvested in a year before any of its seed was sent.
internal spec fn has_possible_harvests(grow_outs: [GrowOut], jars: [Jar]) -> Bool {
  every shelved in jars {
    fits_sendings(shelved.number, shelved.label.harvest_year, grow_outs, jars)
  }
}

// Seed can't be older than the seed that it was grown from, whichever of the two is corrected.
spec fn fits_generations(corrected: Jar, year: Int, jars: [Jar]) -> Bool {
  every other in jars {
    (not corrected.is_grown_from(other) or other.label.harvest_year <= year)
      and (not other.is_grown_from(corrected) or year <= other.label.harvest_year)
  }
}

fn check_generations(corrected: Jar, year: HarvestYear, jars: [Jar]) {
  claim succeeds == fits_generations(corrected, year, jars)

  for other in jars {
    other_year = other.label.harvest_year
    if corrected.is_grown_from(other) and year < other_year {
      fail Refusal.older_than_parent(other_year)
    }

    if other.is_grown_from(corrected) and year > other_year {
      fail Refusal.newer_than_child(other.number, other_year)
    }
  }
}

// A jar that ended a grow-out wasn't harvested in a year before that seed was sent.
spec fn fits_sendings(number: Int, year: Int, grow_outs: [GrowOut], jars: [Jar]) -> Bool {
  every it in grow_outs {
    it.returned_jar() != number or grow_out.allows_harvest(it, year, jars)
  }
}

fn check_sendings(number: Int, year: HarvestYear, grow_outs: [GrowOut], jars: [Jar]) {
  claim succeeds == fits_sendings(number, year, grow_outs, jars)

  for it in grow_outs {
    if it.returned_jar() != number { continue }
    last_sent = it.last_sent(jars)
    if year < last_sent.year { fail Refusal.before_last_sending(last_sent) }
  }
}

// The jars whose harvest years can't all be right. They come from a backup that was edited, an
// earlier version of the page, or a clock that was wrong.
pub fn Library.misdated(self, today: Date) -> List<Int> {
  claim every shelved in @jars {
    result.has(shelved.number)
      == not (shelved.label.harvest_year <= today.year
        and jar.agrees_with(shelved.label, shelved)
        and fits_generations(shelved, shelved.label.harvest_year, @jars)
        and fits_sendings(shelved.number, shelved.label.harvest_year, @grow_outs, @jars))
  }

  @jars
    .filter(shelved => not is_well_dated(shelved, @jars, @grow_outs, today))
    .map(shelved => shelved.number)
}

// A year is possible if a correction would accept it.
fn is_well_dated(shelved: Jar, jars: [Jar], grow_outs: [GrowOut], today: Date) -> Bool {
  var trial = copy shelved
  trial.relabel(shelved.label) catch _ { return false }
  check_generations(shelved, shelved.label.harvest_year, jars) catch _ { return false }
  check_sendings(shelved.number, shelved.label.harvest_year, grow_outs, jars) catch _ {
    return false
  }

  shelved.label.harvest_year <= today.year
}
