// Carries what's known of a plan's forecasts back to the jars on the shelf.
part of plan

spec fn group_of(variety: Variety, forecasts: [Forecast]) -> [Forecast] {
  forecasts.filter(it => it.jar.label.variety == variety)
}

spec fn has_its_group(plan: Plan, forecasts: [Forecast]) -> Bool {
  is_permutation(plan.jars.map(it => it.forecast), group_of(plan.variety, forecasts))
    and every it in plan.jars { it.share.stock.seeds == it.forecast.jar.seeds() }
}

spec fn has_its_jars(plan: Plan, jars: [Jar], today: Date) -> Bool {
  require jars.size <= Size.max_items()

  own = jars_of(plan.variety, jars)
  is_permutation(plan.jars.map(it => it.forecast.jar), own)
    and plan.jars.sum(it => it.share.stock.seeds) == own.sum(it => it.seeds())
    and every it in plan.jars { forecast.is_own(it.forecast, jars, today) }
}

proof fn group_has_its_jars(plan: Plan, forecasts: [Forecast], jars: [Jar], today: Date) {
  require jars.size <= Size.max_items()
  require has_its_group(plan, forecasts) and identical(forecasts.map(it => it.jar), jars)
  require every it in forecasts { forecast.is_own(it, jars, today) }
  claim has_its_jars(plan, jars, today)

  (planned, group) = (plan.jars.map(it => it.forecast), group_of(plan.variety, forecasts))
  counted = plan.jars.map(it => it.forecast.jar)
  permutation_map(planned, group, it => it.jar)
  prove identical(counted, planned.map(it => it.jar))
  jars_of_group(plan.variety, forecasts)
  prove plan.jars.sum(it => it.share.stock.seeds) == counted.sum(it => it.seeds())
  prove every i in 0..planned.size {
    forecast.is_own(planned[i], jars, today) and identical(planned[i], plan.jars[i].forecast)
  }
}

proof fn jars_of_group(variety: Variety, forecasts: [Forecast]) {
  claim identical(
    group_of(variety, forecasts).map(it => it.jar),
    jars_of(variety, forecasts.map(it => it.jar)),
  )
}

// What's left in each counted jar is at least what it holds, and that fills the reserve.
proof fn shares_keep_reserve(plan: Plan) {
  spec needed = 2 * plan.variety.crop.plants * 100
  spec held = plan.jars.sum(it => {
    if it.share.stock.is_counted { it.share.held * it.share.stock.cautious } else { 0 }
  })

  require every it in plan.jars {
    own = if it.share.stock.is_counted { 0 } else { it.share.held * it.share.stock.cautious }
    it.share.stock.is_counted == it.forecast.jar.is_counted()
      and (it.share.left() >= it.share.held
        or (not it.share.stock.is_counted and it.share.packets == 0))
      and (it.share.packets == 0 or it.share.packet_size > 0)
      and (it.share.held == it.share.stock.seeds or held + own >= needed)
  }

  claim keeps_reserve(plan)
}

// The variety can wait on the counted jars and this one.
spec fn is_strong_with(own: Forecast, forecasts: [Forecast], season: Int, needed: Int) -> Bool {
  counted = forecasts.filter(it => it.jar.is_counted())
  can_wait(if own.jar.is_counted() { counted } else { counted + [own] }, season, needed)
}

proof fn stocks_say_what_is_lent(plan: Plan) {
  require plan.season < Int.max_value()

  spec forecasts = plan.jars.map(it => it.forecast)
  spec needed = 2 * plan.variety.crop.plants
  claim every own in plan.jars {
    is_strong_with(own.forecast, forecasts, plan.season, needed)
      == can_wait(relied_on(own, plan.jars).map(it => it.forecast), plan.season, needed)
  }

  claim every own in forecasts {
    not is_strong_with(own, forecasts, plan.season, needed)
      or can_wait(forecasts, plan.season, needed)
  } by {
    relied_on_is_part(own, forecasts, plan.season)
    relied_on_is_part(own, forecasts, plan.season + 1)
  }

  prove identical(
    forecasts.filter(it => it.jar.is_counted()),
    plan.jars.filter(it => it.forecast.jar.is_counted()).map(it => it.forecast),
  )
}

proof fn relied_on_is_part(own: Forecast, forecasts: [Forecast], season: Int) {
  require any it in forecasts { identical(it, own) }

  spec counted = forecasts.filter(it => it.jar.is_counted())
  claim strong_hundredths(if own.jar.is_counted() { counted } else { counted + [own] }, season)
    <= strong_hundredths(forecasts, season)

  uncounted = forecasts.filter(it => not it.jar.is_counted())
  prove strong_hundredths(counted, season) + strong_hundredths(uncounted, season)
    == strong_hundredths(forecasts, season)
  prove strong_hundredths(uncounted, season) >= 0
  prove own.jar.is_counted() or any it in uncounted { identical(it, own) }
  prove own.jar.is_counted()
    or strong_hundredths([own], season) <= strong_hundredths(uncounted, season)
}
