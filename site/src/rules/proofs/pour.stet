// Says what a pour does to the shelf's plans.
part of pour

// Carries `are_alike` over to the reserves in the shelf's plans.
pub proof fn alike_jars_bear_out_reserves(jars: [Jar], source: Int, target: Int, today: Date) {
  require 0 <= source < jars.size and 0 <= target < jars.size <= Size.max_items()

  spec from = jars[source].number
  spec into = jars[target].number

  require every i, it in jars {
    (it.number == from) == (i == source) and (it.number == into) == (i == target)
  }

  require are_alike(jars[source], jars[target], jars, today)

  claim every planned in plan.all(jars, today) {
    every a in planned.jars {
      every b in planned.jars {
        pair = (a.forecast.jar.number, b.forecast.jar.number)
        if pair == (from, into) or pair == (into, from) {
          a.forecast.in_season(planned.season + 1).likely >= b.share.stock.cautious
        }
      }
    }
  }

  plan.rates_are_from_shelf(jars, today)
}

// Carries `lacks_reserve_if_poured` over to the shelf as a pour leaves it.
proof fn pour_changes_one_variety(
  before: [Jar],
  after: [Jar],
  from: Int,
  into: Int,
  made: Pour,
  today: Date,
) {
  require after.size == before.size <= Size.max_items()
  require 0 <= from < before.size and 0 <= into < before.size and from != into
  require before[from].label.variety == before[into].label.variety
  require made.seeds == jar.balance(before[from])
  require gains_line(before[from], after[from], made.line_out())
  require gains_line(before[into], after[into], made.line_in())
  require every i, it in before { i == from or i == into or identical(it, after[i]) }

  spec moved = before[from].label.variety
  claim plan.lacks_reserve(moved, after, today)
    == lacks_reserve_if_poured(before[from], before[into], before, today)
  claim every variety: Variety {
    variety == moved
      or plan.lacks_reserve(variety, after, today) == plan.lacks_reserve(variety, before, today)
  } by {
    move_changes_strength(variety, before, after, from, into, seasons.season_of(today), today)
    move_changes_strength(variety, before, after, from, into, seasons.season_of(today) + 1, today)
  }

  pour_is_no_test(before[from], after[from], made.line_out())  // This jar's tests are as they were,
  pour_is_no_test(before[into], after[into], made.line_in())   // and so are the other's.
  move_changes_strength(moved, before, after, from, into, seasons.season_of(today), today)
  move_changes_strength(moved, before, after, from, into, seasons.season_of(today) + 1, today)
}

spec fn gains_line(before: Jar, after: Jar, line: Entry) -> Bool {
  before.number == after.number
    and before.label == after.label
    and before.origin == after.origin
    and after.entries == before.entries + [line]
}

proof fn pour_is_no_test(before: Jar, after: Jar, line: Entry) {
  require gains_line(before, after, line) and line.is_pour()
  claim leaning.are_tested_alike(before, after)
}

// One jar's seed has moved to another of its variety, and no jar's label or tests have changed.
spec fn is_moved(before: [Jar], after: [Jar], from: Int, into: Int) -> Bool {
  after.size == before.size <= Size.max_items()
    and 0 <= from < before.size
    and 0 <= into < before.size
    and from != into
    and before[from].label.variety == before[into].label.variety
    and jar.balance(after[from]) == 0
    and jar.balance(after[into]) == jar.balance(before[into]) + jar.balance(before[from])
    and every i, it in before {
      leaning.are_tested_alike(it, after[i]) and (i == from or i == into or identical(it, after[i]))
    }
}

proof fn move_changes_strength(
  variety: Variety,
  before: [Jar],
  after: [Jar],
  from: Int,
  into: Int,
  season: Int,
  today: Date,
) {
  require is_moved(before, after, from, into)
  claim plan.strength(variety, after, season, today)
    == if variety == before[from].label.variety {
      strength_if_poured(before[from], before[into], before, season, today)
    } else {
      plan.strength(variety, before, season, today)
    }

  prove every i, it in before {
    plan.strong_rate(it, before, season, today) == plan.strong_rate(after[i], after, season, today)
  } by {
    leaning.only_tests_change_a_fit(it, before, after[i], after)
  }

  had = before.map(it => part_of(variety, it, before, season, today))
  has = after.map(it => part_of(variety, it, after, season, today))
  prove plan.strength(variety, before, season, today) == had.sum()
  prove plan.strength(variety, after, season, today) == has.sum()
  prove has == had.with_item_at(from, has[from]).with_item_at(into, has[into])
  prove has.sum() == had.sum() - had[from] - had[into] + has[from] + has[into]
}

spec fn part_of(variety: Variety, of: Jar, jars: [Jar], season: Int, today: Date) -> Int {
  if of.label.variety == variety { plan.own_strength(of, jars, season, today) } else { 0 }
}
