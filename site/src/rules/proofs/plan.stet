// Carries what's known of a plan's forecasts back to the jars on the shelf.
part of plan

spec fn group_of(variety: Variety, forecasts: [Forecast]) -> [Forecast] {
  forecasts.filter(it => it.jar.label.variety == variety)
}

spec fn has_its_group(plan: Plan, forecasts: [Forecast]) -> Bool {
  is_permutation(plan.jars.map(it => it.forecast), group_of(plan.variety, forecasts))
    and every it in plan.jars { it.share.stock.seeds == it.forecast.jar.seeds() }
}

spec fn has_its_jars(plan: Plan, jars: [Jar], today: Date) -> Bool {
  require jars.size <= Size.max_items()

  own = jars_of(plan.variety, jars)
  is_permutation(plan.jars.map(it => it.forecast.jar), own)
    and plan.jars.sum(it => it.share.stock.seeds) == own.sum(it => it.seeds())
    and every it in plan.jars { forecast.is_own(it.forecast, jars, today) }
}

proof fn group_has_its_jars(plan: Plan, forecasts: [Forecast], jars: [Jar], today: Date) {
  require jars.size <= Size.max_items()
  require has_its_group(plan, forecasts) and identical(forecasts.map(it => it.jar), jars)
  require every it in forecasts { forecast.is_own(it, jars, today) }
  claim has_its_jars(plan, jars, today)

  (planned, group) = (plan.jars.map(it => it.forecast), group_of(plan.variety, forecasts))
  counted = plan.jars.map(it => it.forecast.jar)
  permutation_map(planned, group, it => it.jar)
  prove identical(counted, planned.map(it => it.jar))
  jars_of_group(plan.variety, forecasts)
  prove plan.jars.sum(it => it.share.stock.seeds) == counted.sum(it => it.seeds())
  prove every i in 0..planned.size {
    forecast.is_own(planned[i], jars, today) and identical(planned[i], plan.jars[i].forecast)
  }
}

proof fn jars_of_group(variety: Variety, forecasts: [Forecast]) {
  claim identical(
    group_of(variety, forecasts).map(it => it.jar),
    jars_of(variety, forecasts.map(it => it.jar)),
  )
}
