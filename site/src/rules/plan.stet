// What to do about each variety: how long it can wait, what to hold back, lend and test, and what a
// grower should sow.
import time { Date }
import ./crops { Variety }
import ./decline { Percent }
import ./forecast { Forecast }
import ./jar { Jar }
import ./leaning
import ./reserve { Count, Seedlings, Share, Stock, least_strong_rate }
import ./retest { Retest }
import ./seasons

part plan/specs
part proofs/plan
part proofs/listing
part proofs/returned_seed

// A plan looks this many seasons ahead.
pub const horizon = 8

pub table Urgency | label: Str {
  at_risk         | "At risk now"
  this_season     | "Last safe season"
  gone            | "No seed left"
  next_season     | "Regrow next season"
  safe            | "Safe"
}

pub data JarPlan {
  forecast: Forecast,
  share: Share,
  // This jar's part of what a grower should be given this season.
  sowing: Count,
  // The numbers of other jars, if this one holds more or lends less until they've been counted.
  waiting_for: List<Int>,
}

pub data Plan {
  key variety: Variety,
  season: Int,
  jars: List<JarPlan>,
  // How many seasons in a row, from this one, the variety could safely be regrown in.
  seasons_left: Int,
}

pub fn Plan.urgency(self) -> Urgency {
  if @seeds() == 0 { return :gone }
  match @seasons_left {
    0 => :at_risk
    1 => :this_season
    2 => :next_season
    else => :safe
  }
}

pub fn Plan.must_regrow(self) -> Bool { @seasons_left <= 1 }

pub fn Plan.seeds(self) -> Int { @jars.sum(it => it.share.stock.seeds) }

// The seedlings that can be counted on from every jar, however weak.
pub fn Plan.seedlings_in(self, season: Int) -> Int {
  @jars.sum(it => it.forecast.jar.seeds() * it.forecast.in_season(season).low) / 100
}

pub fn Plan.best_rate_in(self, season: Int) -> Percent {
  filled = @jars.filter(it => it.share.stock.seeds > 0)
  filled.map(it => it.forecast.in_season(season).likely).max() else 0
}

// The jars that are due their first test, which may show that the variety can wait after all.
pub fn Plan.first_tests(self) -> List<JarPlan> {
  @jars.filter(it => it.retest()?.reason == :never_tested)
}

// A test is only scheduled if the jar's share has seed for it.
pub fn JarPlan.retest(self) -> Retest? {
  if @share.test_size == 0 { none } else { @forecast.retest }
}

// The reserve allows for two sowings, so that one bad summer doesn't end a variety.
pub fn reserve_of(variety: Variety) -> Seedlings { variety.crop.plants * 2 }

// The plans come in order of how soon they need a grower.
pub fn all(jars: [Jar], today: Date) -> List<Plan> {
  // Each variety on the shelf has one plan, with each of its jars once, and no other jar.
  claim result.all_distinct(plan => plan.variety)
  claim every shelved in jars {
    any plan in result { plan.variety == shelved.label.variety }
  }

  claim every plan in result {
    not plan.jars.is_empty()
      and is_permutation(plan.jars.map(it => it.forecast.jar), jars_of(plan.variety, jars))
  }

  // No plan counts on seed that isn't there.
  claim every plan in result {
    plan.jars.sum(it => it.share.stock.seeds) == jars_of(plan.variety, jars).sum(it => it.seeds())
  }

  // Each share goes by its own jar's seed and fit. The reserve counts on the low end of next
  // season's range, and packets on today's rate.
  claim every plan in result {
    every it in plan.jars {
      forecast.is_own(it.forecast, jars, today)
        and it.share.stock.seeds == it.forecast.jar.seeds()
        and it.share.stock.cautious == it.forecast.in_season(seasons.season_of(today) + 1).low
        and it.share.stock.likely == it.forecast.now().likely
    }
  }

  claim every plan in result {
    plan.season == seasons.season_of(today) and keeps_reserve(plan) and is_divided(plan)
  }

  claim every plan in result { is_lent_rightly(plan) and is_tested_rightly(plan) }
  claim every plan in result {
    every it in plan.jars { it.share.packets == 0 or not plan.must_regrow() }
  }

  // A variety is on the list to regrow just when it can't wait.
  claim every plan in result { is_listed_rightly(plan) }

  (forecasts, season) = (forecast.all(jars, today), seasons.season_of(today))
  by_variety = forecasts.group_by(it => it.jar.label.variety)
  var plans = by_variety.map((variety, group) => make(variety, group, season))
  prove plans.all_distinct(plan => plan.variety)
  prove every plan in plans {
    plan.season == season and keeps_reserve(plan) and is_divided(plan)
  }

  prove every plan in plans { is_lent_rightly(plan) and is_tested_rightly(plan) }
  prove every plan in plans { has_its_group(plan, forecasts) }
  prove every plan in plans { has_its_jars(plan, jars, today) } by {
    group_has_its_jars(plan, forecasts, jars, today)
  }

  plans.sort_by(plan => (Int(plan.urgency()), plan.seasons_left, plan.variety.name[..]))
  plans
}

// Works out how long the variety can wait, and then divides each jar's seed into its part of the
// reserve, its next test and its packets.
fn make(variety: Variety, forecasts: [Forecast], season: Int) -> Plan {
  claim result.variety == variety and result.season == season
  claim is_permutation(result.jars.map(it => it.forecast), forecasts)

  // Each share is of the seed that's really in its jar, at the low end of next season's range.
  claim every it in result.jars {
    it.share.stock.seeds == it.forecast.jar.seeds()
      and it.share.stock.cautious == it.forecast.in_season(season + 1).low
      and it.share.stock.likely == it.forecast.now().likely
  }

  claim keeps_reserve(result)
  claim is_lent_rightly(result)
  claim is_tested_rightly(result)
  claim is_divided(result)
  claim is_listed_rightly(result)
  claim if result.must_regrow() {
    every it in result.jars { it.share.packets == 0 }
  }

  ranked = forecasts.sorted_by(it => rank(it, season + 1))
  needed = reserve_of(variety)
  seasons_left = safe_seasons(ranked, season, needed)
  stocks = wary_stocks(ranked, season, needed)
  shares = reserve.divide(stocks, needed, variety.crop.packet)
  waits = waits_of(ranked, shares, shares_if_counted(stocks, variety, seasons_left), season)
  sowings = sowings_of(ranked, variety, season)
  jars = List.filled_by(ranked.size, i => {
    JarPlan { forecast: ranked[i], share: shares[i], sowing: sowings[i], waiting_for: waits[i] }
  })

  prove every i in 0..jars.size { shares[i].stock == stocks[i] }
  prove jars.map(it => it.share) == shares
  prove jars.map(it => it.share.stock) == stocks
  prove identical(jars.map(it => it.forecast), ranked)
  made = Plan { variety, season, jars, seasons_left }
  proof shares_keep_reserve(made)
  proof stocks_say_what_is_lent(made)
  made
}

// The reserve goes in the surest of the strong jars, so that it's the older seed that gets lent.
fn rank(ranked: Forecast, season: Int) -> (Bool, Int) {
  rates = ranked.in_season(season)
  (rates.likely < least_strong_rate, -rates.low)
}

fn safe_seasons(forecasts: [Forecast], from: Int, needed: Seedlings) -> Int {
  claim (result > 1) == can_wait(forecasts, from, needed)

  for count in 0..horizon {
    // Every season before this one was safe.
    invariant every earlier in 0..count {
      strong_hundredths(forecasts, from + earlier) >= needed * 100
    }

    if strong_seedlings(forecasts, from + count) < needed { return count }
  }

  horizon
}

fn strong_seedlings(forecasts: [Forecast], season: Int) -> Int {
  claim result == strong_hundredths(forecasts, season) / 100

  forecasts.sum(it => strength_of(it, season)) / 100
}

// What can be counted on from a jar, in hundredths of a seedling. A weak jar counts for nothing.
fn strength_of(of: Forecast, season: Int) -> Int {
  rates = of.in_season(season)
  if rates.likely >= least_strong_rate { of.jar.seeds() * rates.low } else { 0 }
}

fn counted_strength(forecasts: [Forecast], season: Int) -> Int {
  claim result == strong_hundredths(forecasts.filter(it => it.jar.is_counted()), season)

  forecasts.sum(it => if it.jar.is_counted() { strength_of(it, season) } else { 0 })
}

// The reserve has to last until next season, in case nobody regrows the variety in this one. A jar
// isn't lent if its variety would have to be regrown without the other uncounted jars.
fn wary_stocks(forecasts: [Forecast], season: Int, needed: Seedlings) -> List<Stock> {
  claim result.size == forecasts.size
  claim every i, it in forecasts {
    result[i].seeds == it.jar.seeds()
      and result[i].cautious == it.in_season(season + 1).low
      and result[i].likely == it.now().likely
      and (if it.retest is none { result[i].test_wanted == 0 } else { result[i].test_wanted >= 10 })
      and result[i].is_counted == it.jar.is_counted()
      and result[i].may_lend == is_strong_with(it, forecasts, season, needed)
  }

  now = counted_strength(forecasts, season)
  next = counted_strength(forecasts, season + 1)
  forecasts.map(it => {
    is_counted = it.jar.is_counted()
    own_now = if is_counted { 0 } else { strength_of(it, season) }
    own_next = if is_counted { 0 } else { strength_of(it, season + 1) }
    may_lend = min(now + own_now, next + own_next) >= needed * 100
    Stock { ..stock(it, season + 1), is_counted, may_lend }
  })
}

fn stock(of: Forecast, season: Int) -> Stock {
  Stock {
    seeds: of.jar.seeds(),
    likely: of.now().likely,
    cautious: of.in_season(season).low,
    test_wanted: if of.retest is none { 0 } else { retest.usual_size(of.jar) },
  }
}

// The shares that there would be if every uncounted jar had been counted, and had borne out its
// estimate. They're never suggested, and only show which jars are waiting for a count.
fn shares_if_counted(stocks: [Stock], variety: Variety, seasons_left: Int) -> List<Share> {
  counted = stocks.map(it => Stock { ..it, is_counted: true, may_lend: seasons_left > 1 })
  reserve.divide(counted, reserve_of(variety), variety.crop.packet)
}

// For each jar, the numbers of the jars that it's waiting for, in order. A jar is waiting if it
// would hold less or lend more with all seed counted.
fn waits_of(
  ranked: [Forecast],
  shares: [Share],
  if_counted: [Share],
  season: Int,
) -> List<List<Int>> {
  // Any jar may wait for strong seed, which can keep its variety off the list.
  var awaited = ranked
    .filter_map(it => {
      if has_uncounted_seed(it) and is_strong(it, season) { it.jar.number } else { none }
    })
    .sorted()

  var waits = List<List<Int>>()
  for i, it in ranked {
    own = it.jar.number
    is_waiting = shares[i].held > if_counted[i].held or shares[i].packets < if_counted[i].packets
    waits.push(if is_waiting { awaited.filter(number => number != own) } else { [] })

    // Weak seed only matters to the jars that are still to come, whose own is no better.
    if has_uncounted_seed(it) and not is_strong(it, season) {
      awaited.insert(awaited.partition_point(number => number < own), own)
    }
  }

  waits
}

fn has_uncounted_seed(of: Forecast) -> Bool { not of.jar.is_counted() and of.jar.seeds() > 0 }

fn is_strong(of: Forecast, season: Int) -> Bool { of.in_season(season).likely >= least_strong_rate }

// A grower's seed is chosen as a reserve is, but from every jar, for one sowing in this season.
fn sowings_of(ranked: [Forecast], variety: Variety, season: Int) -> List<Count> {
  stocks = ranked.map(it => stock(it, season))
  reserve.divide(stocks, variety.crop.plants, variety.crop.packet).map(it => it.held)
}

// Whether one variety is on the list to regrow. A jar leans only on its own crop, so this needn't
// fit the rest of the shelf.
pub fn is_listed(variety: Variety, jars: [Jar], today: Date) -> Bool {
  claim result == lacks_reserve(variety, jars, today)

  same_crop = jars.filter(it => it.label.variety.crop == variety.crop)
  forecasts = forecast.all(same_crop, today)
  own = forecasts.filter(it => it.jar.label.variety == variety)
  season = seasons.season_of(today)
  proof jars_of_group(variety, forecasts)
  prove every it in own { forecast.is_own(it, jars, today) } by {
    leaning.other_crops_change_no_fit(it.jar, jars)
  }

  proof forecasts_give_strength(own, variety, jars, season, today)      // This season counts,
  proof forecasts_give_strength(own, variety, jars, season + 1, today)  // and so does the next.
  safe_seasons(own, season, reserve_of(variety)) <= 1
}
