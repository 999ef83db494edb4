// A bar for each variety, which runs through the last season that it can safely be regrown in.
import ./rules/plan { Plan, horizon }
import ./words

pub view Timeline(plans: [Plan], season: Int) {
  <div class="timeline">
    <div class="line" aria-hidden="true">
      <span></span>
      <div class="years">
        for year in season..season + horizon { <span>"{year}"</span> }
      </div>
    </div>
    <ul>
      for it in plans {
        <li class="line urgency-{it.urgency().name}">
          <a href="#jar-{it.jars[0].forecast.jar.number}">{words.variety(it.variety)}</a>
          <div class="track" data-tip={words.prospects(it)}>
            <span
              class="bar"
              class.none={it.seasons_left == 0}
              style.width="{100.0 * F64(it.seasons_left) / F64(horizon)}%"
            >
              {deadline(it)}
            </span>
          </div>
        </li>
      }
    </ul>
  </div>
}

fn deadline(of: Plan) -> Text {
  if of.seasons_left == 0 { return of.urgency().label }
  last = of.season + of.seasons_left - 1
  if of.seasons_left == horizon { "{last} or later" } else { "{last}" }
}
