// Logging an entry in one jar, counting its towel, and erasing it.
part of library

// Logs anything but a sending, which needs a grow-out, or a pour, which needs two jars.
pub fn Library.log(edit self, number: Int, entry: Entry, today: Date) {
  require not entry.is_sending() and not entry.is_pour()
  claim succeeds == any named in old @jars {
    named.number == number
      and entry.seeds() <= named.seeds()
      and entry.day <= today
      and entry.day.year >= named.label.harvest_year
      and not jar.is_test_before_pour(entry, named)
  }

  claim if fails { identical(self, old self) }
  claim @jars.size == old @jars.size

  // The seeds come out of the jar that was named, and no other jar changes.
  claim every i, before in old @jars {
    if succeeds and before.number == number {
      @jars[i].seeds() == before.seeds() - entry.seeds()
        and @jars[i].entries == before.entries + [entry]
        and is_same_jar(@jars[i], before)
    } else {
      identical(@jars[i], before)
    }
  }

  @jars[@position(number)].log(entry, today)
}

pub fn Library.settle(edit self, number: Int, day: Date, towel: Towel, outcome: Outcome) {
  require jar.fits(outcome, towel.sown)
  claim succeeds == any named in old @jars {
    named.number == number and named.entries.has(Entry { day, use: :tested(towel) })
  }

  claim if fails { identical(self, old self) }
  claim @jars.size == old @jars.size
  claim every i, before in old @jars { @jars[i].seeds() == before.seeds() }

  // The count goes on that towel in the jar that was named, and nothing else changes.
  claim every i, before in old @jars {
    after = @jars[i]
    if succeeds and before.number == number {
      jar.is_settled(before.entries, after.entries, day, towel, outcome)
        and is_same_jar(after, before)
    } else {
      identical(after, before)
    }
  }

  @jars[@position(number)].settle(day, towel, outcome)
}

// Erases anything but a pour, which has a line in two jars.
pub fn Library.erase(edit self, number: Int, entry: Entry) {
  require not entry.is_pour()
  claim succeeds == any named in old @jars {
    named.number == number
      and named.entries.has(entry)
      and named.seeds() + entry.seeds() <= jar.max_seeds
  }

  claim if fails { identical(self, old self) }
  claim @jars.size == old @jars.size

  // The seeds go back in the jar that was named, and no other jar changes.
  claim every i, before in old @jars {
    after = @jars[i]
    if succeeds and before.number == number {
      after.seeds() == before.seeds() + entry.seeds()
        and jar.is_erased(before.entries, after.entries, entry)
        and is_same_jar(after, before)
    } else {
      identical(after, before)
    }
  }

  // A grow-out goes with its last sending, and the rest stay as they were.
  claim @grow_outs == (old @grow_outs).filter(it => it.has_seed_in(@jars))

  @jars[@position(number)].erase(entry)

  // Every entry that's left was in its jar before, so its grow-out is still listed.
  prove every i, shelved in @jars {
    every kept in shelved.entries { (old @jars)[i].entries.has(kept) }
  }

  @grow_outs.retain(it => it.has_seed_in(@jars))
}
