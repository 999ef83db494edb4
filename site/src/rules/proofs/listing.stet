// Says which varieties are on the list to regrow in terms of the shelf, so that two can be
// compared.
part of plan

proof fn forecasts_give_strength(
  own: [Forecast],
  variety: Variety,
  jars: [Jar],
  season: Int,
  today: Date,
) {
  require jars.size <= Size.max_items() and 0 <= season <= 10_001
  require is_permutation(own.map(it => it.jar), jars_of(variety, jars))
  require every it in own { forecast.is_own(it, jars, today) }
  claim strong_hundredths(own, season) == strength(variety, jars, season, today)

  prove every it in own {
    it.in_season(season) == forecast.rates_among(it.jar, jars, season, today)
  }

  prove strong_hundredths(own, season) == own.sum(it => own_strength(it.jar, jars, season, today))

  permutation_sum(own.map(it => it.jar), jars_of(variety, jars), it => {
    own_strength(it, jars, season, today)
  })
}

pub proof fn rates_are_from_shelf(jars: [Jar], today: Date) {
  require jars.size <= Size.max_items()
  claim every plan in all(jars, today) {
    every it in plan.jars {
      (rated, season) = (it.forecast.jar, seasons.season_of(today) + 1)
      jars.has(rated)
        and it.forecast.in_season(plan.season + 1)
          == forecast.rates_among(rated, jars, season, today)
        and it.share.stock.cautious == forecast.rates_among(rated, jars, season, today).low
    }
  }
}

pub proof fn list_is_from_shelf(jars: [Jar], today: Date) {
  require jars.size <= Size.max_items()
  claim every plan in all(jars, today) {
    plan.must_regrow() == lacks_reserve(plan.variety, jars, today)
  } by {
    own = plan.jars.map(it => it.forecast)
    prove identical(own.map(it => it.jar), plan.jars.map(it => it.forecast.jar))
    forecasts_give_strength(own, plan.variety, jars, plan.season, today)      // This season counts,
    forecasts_give_strength(own, plan.variety, jars, plan.season + 1, today)  // as does the next.
  }
}
