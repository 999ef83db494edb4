// Pouring one jar into another, and taking that back. pour.stet decides which pours are allowed.
part of library

// Tips all of a jar's seed into another.
pub fn Library.pour(edit self, from: Int, into: Int, today: Date) -> Pour {
  claim succeeds == any source in old @jars {
    source.number == from and any target in old @jars {
      target.number == into and pour.is_allowed(source, target, old @jars, today)
    }
  }

  claim if fails { identical(self, old self) }
  claim identical(self, Library { ..old self, jars: @jars }) and @jars.size == old @jars.size
  claim if succeeds {
    result.from == from and result.into == into and result.day == today
  }

  // No seed is made or lost.
  claim all_seeds(@jars) == all_seeds(old @jars)

  // Every seed keeps its age, so no later test can pass fresh seed off as old seed that kept well.
  claim every year: Int { seeds_of_year(@jars, year) == seeds_of_year(old @jars, year) }

  // Returned seed is never mixed, and no seed that nobody has counted comes to pass for counted.
  claim every i, before in old @jars { before.origin == :donated or identical(@jars[i], before) }
  claim counted_seeds(@jars) <= counted_seeds(old @jars)

  // No seed joins or leaves a jar while a count is still to come for it.
  claim every i, before in old @jars {
    not before.has_towel_waiting() or identical(@jars[i], before)
  }

  // However few seeds move, none is rated below what its new jar's reserve counts on, and no good
  // seed is lost in a jar that's rated below what its own reserve counted on.
  claim every planned in plan.all(old @jars, today) {
    every a in planned.jars {
      every b in planned.jars {
        pair = (a.forecast.jar.number, b.forecast.jar.number)
        if succeeds and (pair == (from, into) or pair == (into, from)) {
          a.forecast.in_season(planned.season + 1).likely >= b.share.stock.cautious
        }
      }
    }
  }

  // Every variety that was on the list to regrow stays there.
  claim every before in plan.all(old @jars, today) {
    every after in plan.all(@jars, today) {
      before.variety != after.variety or not before.must_regrow() or after.must_regrow()
    }
  }

  // All of it moves, each of the two gains its line, and no third jar changes.
  claim every i, before in old @jars {
    after = @jars[i]
    if succeeds and before.number == from {
      result.seeds == before.seeds()
        and after.seeds() == 0
        and after.entries == before.entries + [result.line_out()]
        and is_same_jar(after, before)
    } else if succeeds and before.number == into {
      after.seeds() == before.seeds() + result.seeds
        and after.entries == before.entries + [result.line_in()]
        and is_same_jar(after, before)
    } else {
      identical(after, before)
    }
  }

  (source, target) = (@position(from), @position(into))
  (made, poured) = pour.make(@jars, source, target, today)
  proof pour.alike_jars_bear_out_reserves(@jars, source, target, today)
  proof plan.list_is_from_shelf(@jars, today)
  proof plan.list_is_from_shelf(poured, today)
  @jars = poured
  made
}

// Takes back both lines of a pour, and its seeds.
pub fn Library.erase_pour(edit self, made: Pour) {
  claim succeeds
    == (made.from != made.into
      and (any source in old @jars {
        source.number == made.from
          and source.entries.has(made.line_out())
          and source.seeds() + made.seeds <= jar.max_seeds
      })
      and any target in old @jars {
        target.number == made.into
          and target.entries.has(made.line_in())
          and target.seeds() >= made.seeds
      })

  claim if fails { identical(self, old self) }
  claim identical(self, Library { ..old self, jars: @jars }) and @jars.size == old @jars.size

  // No seed is made or lost.
  claim all_seeds(@jars) == all_seeds(old @jars)

  // Just those seeds go back, each of the two loses its line, and no third jar changes.
  claim every i, before in old @jars {
    after = @jars[i]
    if succeeds and before.number == made.from {
      after.seeds() == before.seeds() + made.seeds
        and jar.is_erased(before.entries, after.entries, made.line_out())
        and is_same_jar(after, before)
    } else if succeeds and before.number == made.into {
      after.seeds() == before.seeds() - made.seeds
        and jar.is_erased(before.entries, after.entries, made.line_in())
        and is_same_jar(after, before)
    } else {
      identical(after, before)
    }
  }

  source = @position(made.from) catch _ { fail Refusal.poured_jar_removed(made.from) }
  target = @position(made.into) catch _ { fail Refusal.poured_jar_removed(made.into) }
  if source == target { fail Refusal.same_jar }

  var refilled = copy @jars[source]
  refilled.erase(made.line_out())
  left = @jars[target].seeds()
  if left < made.seeds { fail Refusal.poured_seed_used(made.into, left, made.seeds) }
  @jars[target].erase(made.line_in())
  @jars[source] = refilled
}

spec fn all_seeds(jars: [Jar]) -> Int { jars.sum(jar.balance) }

spec fn seeds_of_year(jars: [Jar], year: Int) -> Int {
  jars.sum(it => if it.label.harvest_year == year { jar.balance(it) } else { 0 })
}

spec fn counted_seeds(jars: [Jar]) -> Int {
  jars.sum(it => if it.is_counted() { jar.balance(it) } else { 0 })
}
