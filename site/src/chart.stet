// A jar's decline. Positions are percentages of the plot, so its text stays one size at any width.
import ./rules/decline { Fit, Range, Sample }
import ./rules/forecast { Forecast }
import ./rules/jar { Jar }
import ./rules/leaning
import ./rules/reserve
import ./rules/seasons

const steps = 60

pub view Chart(of: Forecast, kin: [Jar]) {
  year = of.jar.label.harvest_year
  age = seasons.age_on(of.today, year)
  span = years_to_show(of.fit, age)
  own = leaning.samples(of.jar)
  borrowed = kin.flat_map(leaning.shared_samples).filter(sample => sample.age <= span)
  now = of.now()
  (today_x, today_y) = (across(age, span), down(of.fit.at(age).likely))

  <figure>
    <svg
      class="plot"
      role="img"
      aria-label="Germination by year, which is about {now.likely}% today"
    >
      <Axes harvest_year={year} span={span}/>
      <svg viewBox="0 0 100 100" preserveAspectRatio="none">
        <polygon class="band" points={band(of.fit, span)}/>
        if not own.is_empty() {
          <polyline class="kin-curve" points={curve(leaning.fit_from_kin(of.jar, kin), span)}/>
        }
        <polyline class="curve" points={curve(of.fit, span)}/>
      </svg>
      <line class="today" x1="{today_x}%" x2="{today_x}%" y1="-4" y2="100%"/>
      <text class="today-label" x="{today_x}%" y="-10">"Today {now.likely}%"</text>
      <circle class="today-dot" cx="{today_x}%" cy="{today_y}%" r="3.5"/>
      for i, sample in borrowed key i { <Dot sample={sample} span={span} is_own={false}/> }
      for i, sample in own key i { <Dot sample={sample} span={span} is_own={true}/> }
    </svg>
    <figcaption>
      <span class="key-curve">"Best estimate"</span>
      <span class="key-band">"80% range"</span>
      if not own.is_empty() {
        <span class="key-own">"Its own tests"</span>
        <span class="key-kin-curve">"Expected without them"</span>
      }
      if not borrowed.is_empty() { <span class="key-kin">"Other jars at the same age"</span> }
    </figcaption>
  </figure>
}

view Axes(harvest_year: jar.HarvestYear, span: F64) {
  years = span.to_int_clamped(1, 10_000)

  for rate in 0..=100 by 25 {
    <line
      class="grid"
      class.half={rate == reserve.least_strong_rate}
      x1="0"
      x2="100%"
      y1="{100 - rate}%"
      y2="{100 - rate}%"
    />
    <text class="rate" x="-8" y="{100 - rate}%" dy="4">"{rate}%"</text>
  }
  for count in 1..=years if (count - 1) % years.ceil_div(7) == 0 {
    x = across(seasons.age_at_new_year(harvest_year + count, harvest_year), span)
    <line class="grid" x1="{x}%" x2="{x}%" y1="0" y2="100%"/>
    <text class="year" x="{x}%" y="100%" dy="20">"{harvest_year + count}"</text>
  }
}

view Dot(sample: Sample, span: F64, is_own: Bool) {
  <circle
    class={if is_own { "own" } else { "kin" }}
    cx="{across(sample.age, span)}%"
    cy="{down(F64(sample.sprouted) / F64(sample.sown))}%"
    r={if is_own { 6.5 } else { 4.0 }}
    data-tip="{sample.sprouted} of {sample.sown} at {sample.age.to_fixed(1)} years old"
  />
}

// The chart shows most of the decline, and always some time after today.
fn years_to_show(fit: Fit, age: F64) -> F64 {
  (1.5 * fit.half_life()).clamp(age + 2.0, age + 10.0).ceil()
}

fn across(age: F64, span: F64) -> F64 { (100.0 * age / span).round_to(2) }

fn down(share: F64) -> F64 { (100.0 - 100.0 * share).round_to(2) }

fn points(fit: Fit, span: F64, pick: fn(Range) -> F64) -> List<Text> {
  List.filled_by(steps + 1, step => {
    age = span * F64(step) / F64(steps)
    "{across(age, span)},{down(pick(fit.at(age)))}"
  })
}

fn curve(fit: Fit, span: F64) -> Text { points(fit, span, range => range.likely).join(" ") }

fn band(fit: Fit, span: F64) -> Text {
  top = points(fit, span, range => range.high)
  (top + points(fit, span, range => range.low).reversed()).join(" ")
}
