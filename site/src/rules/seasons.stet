// The gardening year. Seed is taken to be harvested on September 1 and sown on May 1, and a season
// is named for the year in which it's sown.
import time { Date }
import ./jar { HarvestYear }

const harvest_month = 9
const sowing_month = 5

// The calendar's last autumn is in the season after its last year.
pub type Season = Int where 0 <= it <= 10_000

// Once the harvest is in, "this season" means next spring.
pub fn season_of(day: Date) -> Season {
  if day.month >= harvest_month { day.year + 1 } else { day.year }
}

// The latest spring that seed has been sown in.
pub fn last_sown(day: Date) -> Int {
  if day.month >= sowing_month { day.year } else { day.year - 1 }
}

// Ages are in years. Seed that was gathered early counts as new until September.
pub fn age_on(day: Date, harvest_year: HarvestYear) -> F64 {
  harvest = Date { year: harvest_year, month: harvest_month, day: 1 }
  F64(max(0, day.day_number() - harvest.day_number())) / 365.25
}

// The seed's age when it's sown in a season, which can't be before today.
pub fn age_at_sowing(season: Int, harvest_year: HarvestYear, today: Date) -> F64 {
  months = (season - harvest_year) * 12 + sowing_month - harvest_month
  (F64(months) / 12.0).max_ignoring_nan(age_on(today, harvest_year))
}

// The age on January 1 of a year, for a chart's axis.
pub fn age_at_new_year(year: Int, harvest_year: HarvestYear) -> F64 {
  F64((year - harvest_year) * 12 + 1 - harvest_month) / 12.0
}

expect season_of(Date { year: 2026, month: 8, day: 31 }) == 2026
expect season_of(Date { year: 2026, month: 9, day: 1 }) == 2027
expect age_on(Date { year: 2026, month: 7, day: 1 }, 2026) == 0.0
expect age_on(Date { year: 2026, month: 9, day: 1 }, 2022) == 4.0
expect age_at_sowing(2027, 2024, Date { year: 2027, month: 3, day: 1 }).is_near(2.667, 0.001)
expect age_at_sowing(2027, 2024, Date { year: 2027, month: 8, day: 1 }).is_near(2.913, 0.001)
expect age_at_new_year(2027, 2026).is_near(0.333, 0.001)
