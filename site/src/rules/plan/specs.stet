// What the claims in plan.stet mean. These say the rules over again on purpose, so that one slip
// can't change both the code and what checks it.
part of plan

spec fn jars_of(variety: Variety, jars: [Jar]) -> [Jar] {
  jars.filter(shelved => shelved.label.variety == variety)
}

// A jar relies on its own seed, and on no other jar's until that has been counted.
spec fn relied_on(own: JarPlan, jars: [JarPlan]) -> [JarPlan] {
  counted = jars.filter(it => it.forecast.jar.is_counted())
  if own.forecast.jar.is_counted() { counted } else { counted + [own] }
}

// With every suggestion followed, the seed that a jar relies on is enough for two sowings.
spec fn leaves_reserve(own: JarPlan, plan: Plan) -> Bool {
  relied_on(own, plan.jars).sum(it => it.share.left() * it.share.stock.cautious)
    >= 2 * plan.variety.crop.plants * 100
}

// No packet or later test can lose a variety, even if all its other uncounted seed is dead. Nor can
// a first test that the jar has the seed to spare for.
spec fn keeps_reserve(plan: Plan) -> Bool {
  opaque
  every it in plan.jars {
    is_test_spared = 0 < it.share.test_size <= it.share.stock.seeds - it.share.held
    (it.share.packets == 0 and not is_test_spared) or leaves_reserve(it, plan)
  }
}

// The counted jars hold the reserve, or all their seed if that's less. Each jar holds just what the
// counted jars before it leave missing, and packets come from the rest.
spec fn is_divided(plan: Plan) -> Bool {
  opaque
  needed = 2 * plan.variety.crop.plants * 100
  stocks = plan.jars.map(it => it.share.stock)
  held = plan.jars.sum(it => {
    if it.share.stock.is_counted { it.share.held * it.share.stock.cautious } else { 0 }
  })

  min(reserve.counted_hundredths(stocks), needed) <= held < needed + 100
    and every i, it in plan.jars {
      it.share.stock.is_counted == it.forecast.jar.is_counted()
        and reserve.makes_up(it.share, needed - reserve.counted_hundredths(stocks[..i]))
        and it.share.held <= it.share.stock.seeds
        and (it.share.packets == 0 or it.share.left() >= it.share.held)
    }
}

// A jar lends every whole packet that it can spare, unless its seed is too weak, or its variety
// would have to be regrown without the other uncounted jars.
spec fn is_lent_rightly(plan: Plan) -> Bool {
  opaque
  crop = plan.variety.crop
  every own in plan.jars {
    forecasts = relied_on(own, plan.jars).map(it => it.forecast)
    size = own.share.packet_size
    size == reserve.packet_size(crop.packet, own.share.stock.likely)
      and if size > 0 and can_wait(forecasts, plan.season, 2 * crop.plants) {
        own.share.left() - own.share.held < size
      } else {
        own.share.packets == 0
      }
  }
}

// A jar that's due a test gets one if it can spare ten seeds, or is uncounted and has a hundred.
// Only such a jar's test uses the reserve, and that takes ten seeds, and a tenth of it at most.
spec fn is_tested_rightly(plan: Plan) -> Bool {
  opaque
  every it in plan.jars {
    (seeds, size) = (it.forecast.jar.seeds(), it.share.test_size)
    (spare, is_first) = (seeds - it.share.held, not it.forecast.jar.is_counted())
    (size > 0) == (it.forecast.retest is not none and (spare >= 10 or (is_first and seeds >= 100)))
      and (size <= spare or (is_first and spare < 10 and size == 10 and size * 10 <= seeds))
  }
}

// What the jars at 50% or better would give in a season, at the low ends of their ranges.
spec fn strong_hundredths(forecasts: [Forecast], season: Int) -> Int {
  forecasts.sum(it => {
    rates = it.in_season(season)
    if rates.likely >= 50 { jar.balance(it.jar) * rates.low } else { 0 }
  })
}

// There's strong seed for the reserve in this season and in the next.
spec fn can_wait(forecasts: [Forecast], season: Int, needed: Int) -> Bool {
  strong_hundredths(forecasts, season) >= needed * 100
    and strong_hundredths(forecasts, season + 1) >= needed * 100
}

spec fn is_listed_rightly(plan: Plan) -> Bool {
  forecasts = plan.jars.map(it => it.forecast)
  plan.must_regrow() == not can_wait(forecasts, plan.season, 2 * plan.variety.crop.plants)
}

// The variety's strong seed wouldn't fill its reserve, in this season or the next.
pub spec fn lacks_reserve(variety: Variety, jars: [Jar], today: Date) -> Bool {
  (season, needed) = (seasons.season_of(today), 2 * variety.crop.plants * 100)
  strength(variety, jars, season, today) < needed
    or strength(variety, jars, season + 1, today) < needed
}

// A variety's `strong_hundredths`, worked out from the shelf.
pub spec fn strength(variety: Variety, jars: [Jar], season: Int, today: Date) -> Int {
  jars_of(variety, jars).sum(it => own_strength(it, jars, season, today))
}

pub spec fn own_strength(of: Jar, jars: [Jar], season: Int, today: Date) -> Int {
  opaque
  jar.balance(of) * strong_rate(of, jars, season, today)
}

// What each of a jar's seeds adds to `strong_hundredths`.
pub spec fn strong_rate(rated: Jar, jars: [Jar], season: Int, today: Date) -> Int {
  rates = forecast.rates_among(rated, jars, season, today)
  if rates.likely >= 50 { rates.low } else { 0 }
}
