// A jar with its fit, read off for the days that matter.
import time { Date }
import ./decline { Fit, Percent, Range }
import ./jar { Jar }
import ./leaning
import ./retest { Retest }
import ./seasons

pub data Rates { low: Percent, likely: Percent, high: Percent }

fn rates_of(range: Range) -> Rates {
  Rates {
    low: decline.percent(range.low),
    likely: decline.percent(range.likely),
    high: decline.percent(range.high),
  }
}

pub data Forecast { jar: Jar, fit: Fit, today: Date, retest: Retest? }

pub fn all(jars: [Jar], today: Date) -> List<Forecast> {
  fits = leaning.fit_all(jars)
  List.filled_by(jars.size, i => {
    Forecast { jar: jars[i], fit: fits[i], today, retest: retest.next(jars[i], fits[i], today) }
  })
}

pub fn Forecast.on(self, day: Date) -> Rates {
  rates_of(@fit.at(seasons.age_on(day, @jar.label.harvest_year)))
}

pub fn Forecast.now(self) -> Rates { @on(@today) }

pub fn Forecast.in_season(self, season: Int) -> Rates {
  rates_of(@fit.at(seasons.age_at_sowing(season, @jar.label.harvest_year, @today)))
}
