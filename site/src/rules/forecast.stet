// A jar with its fit, read off for the days that matter.
import time { Date }
import ./decline { Fit, Percent, Range }
import ./jar { Jar }
import ./leaning
import ./retest { Retest }
import ./seasons

pub data Rates { low: Percent, likely: Percent, high: Percent }

fn rates_of(range: Range) -> Rates {
  Rates {
    low: decline.percent(range.low),
    likely: decline.percent(range.likely),
    high: decline.percent(range.high),
  }
}

pub data Forecast { jar: Jar, fit: Fit, today: Date, retest: Retest? }

// The forecast has its own jar's fit and next test, and no other's.
pub spec fn is_own(it: Forecast, jars: [Jar], today: Date) -> Bool {
  identical(it.fit, leaning.fit_among(it.jar, jars))
    and it.today == today
    and it.retest == retest.next(it.jar, it.fit, today)
}

pub fn all(jars: [Jar], today: Date) -> List<Forecast> {
  claim identical(result.map(it => it.jar), jars)
  claim every it in result { is_own(it, jars, today) }

  fits = leaning.fit_all(jars)
  List.filled_by(jars.size, i => {
    Forecast { jar: jars[i], fit: fits[i], today, retest: retest.next(jars[i], fits[i], today) }
  })
}

pub fn one(shelved: Jar, jars: [Jar], today: Date) -> Forecast {
  claim identical(result.jar, shelved) and is_own(result, jars, today)

  fit = leaning.fit_one(shelved, jars)
  Forecast { jar: shelved, fit, today, retest: retest.next(shelved, fit, today) }
}

pub fn Forecast.on(self, day: Date) -> Rates {
  rates_of(@fit.at(seasons.age_on(day, @jar.label.harvest_year)))
}

pub fn Forecast.now(self) -> Rates { @on(@today) }

pub fn Forecast.in_season(self, season: Int) -> Rates {
  rates_of(@fit.at(seasons.age_at_sowing(season, @jar.label.harvest_year, @today)))
}

// What the jar's forecast would give for a season.
pub spec fn rates_among(rated: Jar, jars: [Jar], season: Int, today: Date) -> Rates {
  require jars.size <= Size.max_items()

  age = seasons.age_at_sowing(season, rated.label.harvest_year, today)
  rates_of(leaning.fit_among(rated, jars).at(age))
}

// The rates of seed that a grower took on a day, to sow in a season.
pub fn Forecast.when_sown(self, season: Int, sent: Date) -> Rates {
  rates_of(@fit.at(seasons.age_at_sowing(season, @jar.label.harvest_year, sent)))
}
