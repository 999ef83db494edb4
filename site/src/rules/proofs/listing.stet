// Says which varieties are on the list to regrow in terms of the shelf, so that two can be
// compared.
part of plan

proof fn forecasts_give_strength(
  own: [Forecast],
  variety: Variety,
  jars: [Jar],
  season: Int,
  today: Date,
) {
  require jars.size <= Size.max_items() and 0 <= season <= 10_001
  require is_permutation(own.map(it => it.jar), jars_of(variety, jars))
  require every it in own { forecast.is_own(it, jars, today) }
  claim strong_hundredths(own, season) == strength(variety, jars, season, today)

  prove every it in own {
    it.in_season(season) == forecast.rates_among(it.jar, jars, season, today)
  }

  prove strong_hundredths(own, season) == own.sum(it => own_strength(it.jar, jars, season, today))

  permutation_sum(own.map(it => it.jar), jars_of(variety, jars), it => {
    own_strength(it, jars, season, today)
  })
}

pub proof fn rates_are_from_shelf(jars: [Jar], today: Date) {
  require jars.size <= Size.max_items()
  claim every plan in all(jars, today) {
    every it in plan.jars {
      (rated, season) = (it.forecast.jar, seasons.season_of(today) + 1)
      jars.has(rated)
        and it.forecast.in_season(plan.season + 1)
          == forecast.rates_among(rated, jars, season, today)
        and it.share.stock.cautious == forecast.rates_among(rated, jars, season, today).low
    }
  }
}

pub proof fn list_is_from_shelf(jars: [Jar], today: Date) {
  require jars.size <= Size.max_items()
  claim every plan in all(jars, today) {
    plan.must_regrow() == lacks_reserve(plan.variety, jars, today)
  } by {
    own = plan.jars.map(it => it.forecast)
    prove identical(own.map(it => it.jar), plan.jars.map(it => it.forecast.jar))
    forecasts_give_strength(own, plan.variety, jars, plan.season, today)      // This season counts,
    forecasts_give_strength(own, plan.variety, jars, plan.season + 1, today)  // as does the next.
  }
}

// One jar's seed has moved to another of its variety, and no jar's label or tests have changed.
pub spec fn is_moved(before: [Jar], after: [Jar], from: Int, into: Int) -> Bool {
  after.size == before.size <= Size.max_items()
    and 0 <= from < before.size
    and 0 <= into < before.size
    and from != into
    and before[from].label.variety == before[into].label.variety
    and jar.balance(after[from]) == 0
    and jar.balance(after[into]) == jar.balance(before[into]) + jar.balance(before[from])
    and every i, it in before {
      leaning.are_tested_alike(it, after[i]) and (i == from or i == into or identical(it, after[i]))
    }
}

pub proof fn move_changes_one_variety(
  before: [Jar],
  after: [Jar],
  from: Int,
  into: Int,
  today: Date,
) {
  require is_moved(before, after, from, into)

  spec moved = before[from].label.variety
  claim lacks_reserve(moved, after, today)
    == lacks_reserve_if_poured(before[from], before[into], before, today)
  claim every variety: Variety {
    variety == moved
      or lacks_reserve(variety, after, today) == lacks_reserve(variety, before, today)
  } by {
    move_changes_strength(variety, before, after, from, into, seasons.season_of(today), today)
    move_changes_strength(variety, before, after, from, into, seasons.season_of(today) + 1, today)
  }

  move_changes_strength(moved, before, after, from, into, seasons.season_of(today), today)
  move_changes_strength(moved, before, after, from, into, seasons.season_of(today) + 1, today)
}

proof fn move_changes_strength(
  variety: Variety,
  before: [Jar],
  after: [Jar],
  from: Int,
  into: Int,
  season: Int,
  today: Date,
) {
  require is_moved(before, after, from, into)
  claim strength(variety, after, season, today)
    == if variety == before[from].label.variety {
      strength_if_poured(before[from], before[into], before, season, today)
    } else {
      strength(variety, before, season, today)
    }

  prove every i, it in before {
    strong_rate(it, before, season, today) == strong_rate(after[i], after, season, today)
  } by {
    leaning.only_tests_change_a_fit(it, before, after[i], after)
  }

  had = before.map(it => part_of(variety, it, before, season, today))
  has = after.map(it => part_of(variety, it, after, season, today))
  prove strength(variety, before, season, today) == had.sum()
  prove strength(variety, after, season, today) == has.sum()
  prove every i in 0..had.size { i == from or i == into or has[i] == had[i] }
  prove has == had.with_item_at(from, has[from]).with_item_at(into, has[into])
  prove has.sum() == had.sum() - had[from] - had[into] + has[from] + has[into]
}

spec fn part_of(variety: Variety, of: Jar, jars: [Jar], season: Int, today: Date) -> Int {
  if of.label.variety == variety { own_strength(of, jars, season, today) } else { 0 }
}
