// Shelving a jar, correcting its label, and removing it.
part of library

// Shelves seed that was given or bought, and returns its jar's number.
pub fn Library.add(edit self, label: Label, today: Date) -> Int {
  claim succeeds == (label.harvest_year <= today.year)
  claim if fails { identical(self, old self) }
  claim if succeeds { identical(@jars[..@jars.size - 1], old @jars[..]) }
  claim if succeeds {
    added = @jars[@jars.size - 1]
    added.number == result
      and added.entries.is_empty()
      and added.origin == :donated
      and is_as_written(added.label, label)
  }

  @shelve(Label { ..label, variety: respelled(label.variety, @jars) }, :donated, today)
}

// Seed that a gardener has grown from one of the library's jars.
pub data Harvest { parent: Int, year: HarvestYear, seeds: Seeds, grower: Text }

// Shelves returned seed, and returns its jar's number.
pub fn Library.take_back(edit self, harvest: Harvest, today: Date) -> Int {
  claim succeeds == any source in old @jars {
    source.number == harvest.parent and source.label.harvest_year <= harvest.year <= today.year
  }

  claim if fails { identical(self, old self) }

  // Every jar that was there stays just as it was, including the one that the seed came from.
  claim if succeeds { identical(@jars[..@jars.size - 1], old @jars[..]) }

  // The seed starts a history of its own, in a jar that's numbered after all the others.
  claim if succeeds {
    returned = @jars[@jars.size - 1]
    returned.number == result
      and returned.entries.is_empty()
      and returned.seeds() == harvest.seeds
      and returned.label.harvest_year == harvest.year
      and returned.label.grower == harvest.grower
      and returned.origin == :returned(harvest.parent, today)
  }

  // It's of its parent's variety, and so can fill no other's reserve.
  claim every source in old @jars {
    if succeeds and source.number == harvest.parent {
      @jars[@jars.size - 1].label.variety == source.label.variety
    }
  }

  parent = @jars[@position(harvest.parent)].label
  if harvest.year < parent.harvest_year { fail Refusal.older_than_parent(parent.harvest_year) }
  label = Label {
    variety: parent.variety,
    harvest_year: harvest.year,
    first_count: harvest.seeds,
    grower: harvest.grower,
  }

  @shelve(label, :returned(harvest.parent, today), today)
}

fn Library.shelve(edit self, label: Label, origin: Origin, today: Date) -> Int {
  if label.harvest_year > today.year { fail Refusal.in_the_future }
  number = @next_number
  @jars.push(Jar(number, label, origin))
  @next_number += 1
  number
}

pub fn Library.relabel(edit self, number: Int, label: Label, today: Date) {
  claim succeeds == any named in old @jars {
    named.number == number
      and label.harvest_year <= today.year
      and jar.agrees_with(label, named)
      and fits_generations(named, label.harvest_year, old @jars)
      and fits_parent(named, label.variety, old @jars)
      and fits_sendings(number, label.harvest_year, old @grow_outs, old @jars)
  }

  claim if fails { identical(self, old self) }
  claim @jars.size == old @jars.size

  // Returned seed never moves in with the jars of a variety that it wasn't grown from.
  claim every i, before in old @jars {
    variety = @jars[i].label.variety
    is_namesake(variety, before.label.variety) or every parent in old @jars {
      not before.is_grown_from(parent)
        or is_namesake(variety, parent.label.variety)
        or every other in old @jars { other.label.variety != variety }
    }
  }

  // The jar that was named keeps its history, and no other jar changes.
  claim every i, before in old @jars {
    after = @jars[i]
    if succeeds and before.number == number {
      is_as_written(after.label, label)
        and after.number == number
        and after.origin == before.origin
        and after.entries == before.entries
    } else {
      identical(after, before)
    }
  }

  if label.harvest_year > today.year { fail Refusal.in_the_future }
  position = @position(number)
  check_generations(@jars[position], label.harvest_year, @jars)
  check_sendings(number, label.harvest_year, @grow_outs, @jars)
  check_parent(@jars[position], label.variety, @jars)
  variety = respelled(label.variety, @jars.filter(shelved => shelved.number != number))
  @jars[position].relabel(Label { ..label, variety })
}

pub fn Library.remove(edit self, number: Int) {
  claim succeeds == any named in old @jars {
    named.number == number
      and every it in old @grow_outs { not (it.is_open() and named.has_sent_to(it.number)) }
  }

  claim if fails { identical(self, old self) }

  // Every other jar stays as it was, even one that was grown from this one.
  claim if succeeds {
    identical(@jars, (old @jars).filter(shelved => shelved.number != number))
  }

  // A grow-out goes with its last sending, and the rest stay as they were.
  claim @grow_outs == (old @grow_outs).filter(it => it.has_seed_in(@jars))

  // So no grower who still has seed is forgotten.
  claim every it in old @grow_outs { not it.is_open() or @grow_outs.has(it) }

  position = @position(number)
  growing = @grow_outs.filter(it => it.is_open() and @jars[position].has_sent_to(it.number))
  if not growing.is_empty() { fail Refusal.with_growers(growing.map(it => it.grower)) }
  _ = @jars.remove(position)
  @grow_outs.retain(it => it.has_seed_in(@jars))
}
