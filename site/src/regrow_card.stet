// A variety that has to be regrown: why, what to test first, how much to sow, and who has it.
import icons { Icon }
import locale
import ./desk
import ./jar_picture { JarPicture }
import ./rules/plan { JarPlan, Plan }
import ./words

pub view RegrowCard(of: Plan) {
  best = of.jars.first_where(it => it.sowing > 0) else of.jars[0]
  (name, first_tests) = (of.variety.name, of.first_tests())

  <li class="card">
    <JarPicture of={best}/>
    <div class="details">
      <hgroup>
        <h3><a href="#jar-{best.forecast.jar.number}">{name}</a></h3>
        <p>
          "{of.variety.crop.label} "
          if of.is_with_grower() {
            <span class="badge urgency-safe">"With a grower"</span>
          } else {
            <span class="badge urgency-{of.urgency().name}">{of.urgency().label}</span>
          }
        </p>
      </hgroup>
      <p class="why">{words.prospects(of)}</p>
      if not first_tests.is_empty() { <p class="first-test">{test_advice(first_tests)}</p> }
      if not of.is_with_grower() { <p class="sowing">{words.sowing(of)}</p> }
      if of.errand is some(errand) {
        <p class="errand">
          "{errand.grower} took seed on {locale.date(errand.day)}, and none is back yet."
        </p>
      }
      <div class="row">
        for i, it in first_tests key it.forecast.jar.number {
          number = it.forecast.jar.number
          <button class.primary={i == 0} on.click={desk.open_on(number, :start_test)}>
            <Icon name={icons.droplets}/>"Test jar {number}"
          </button>
        }
        if of.seeds() > 0 {
          <button
            class.primary={not of.is_with_grower() and first_tests.is_empty()}
            aria-label="Send to a grower: {name}"
            on.click={desk.open(:send(of.variety))}
          >
            "Send to a grower"
          </button>
        }
        if of.errand is some(errand) {
          <button
            aria-label="Seed returned: {name}"
            on.click={desk.open_on(errand.number, :take_back)}
          >
            <Icon name={icons.sprout}/>"Seed returned"
          </button>
        }
      </div>
    </div>
  </li>
}

fn test_advice(jars: [JarPlan]) -> Text {
  portions = jars.map(it => "{words.seeds(it.share.test_size)} from jar {it.forecast.jar.number}")
  "Test it first, with {locale.list(portions)}. Until that's counted, its rate is only a guess."
}
