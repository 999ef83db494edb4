// A variety that has to be regrown: why, what to test first, how much to sow, and who has it.
import icons { Icon }
import locale
import ./desk
import ./jar_picture { JarPicture }
import ./rules/plan { JarPlan, Plan }
import ./rules/progress { Progress }
import ./store
import ./words

pub view RegrowCard(of: Plan) {
  best = of.jars.first_where(it => it.sowing > 0) else of.jars[0]
  (name, first_tests) = (of.variety.name, of.first_tests())
  (growing, is_with_grower) = (store.growing_of(of.variety), store.is_with_grower(of.variety))

  <li class="card">
    <JarPicture of={best}/>
    <div class="details">
      <hgroup>
        <h3><a href="#jar-{best.forecast.jar.number}">{name}</a></h3>
        <p>
          "{of.variety.crop.label} "
          if is_with_grower {
            <span class="badge urgency-safe">"With a grower"</span>
          } else {
            <span class="badge urgency-{of.urgency().name}">{of.urgency().label}</span>
          }
        </p>
      </hgroup>
      <p class="why">{words.prospects(of)}</p>
      if not first_tests.is_empty() { <p class="first-test">{test_advice(first_tests)}</p> }
      if not is_with_grower { <p class="sowing">{words.sowing(of)}</p> }
      for it in growing key it.grow_out.number { <GrowOutLine of={it}/> }
      <div class="row">
        for i, it in first_tests key it.forecast.jar.number {
          number = it.forecast.jar.number
          <button class.primary={i == 0} on.click={desk.open_on(number, :start_test)}>
            <Icon name={icons.droplets}/>"Test jar {number}"
          </button>
        }
        if of.seeds() > 0 {
          <button
            class.primary={not is_with_grower and first_tests.is_empty()}
            aria-label="Send to a grower: {name}"
            on.click={desk.open(:send(of.variety))}
          >
            "Send to a grower"
          </button>
        }
        if growing.first() is some(soonest) {
          <button
            aria-label="Seed returned: {name}"
            on.click={desk.open_on(soonest.main_jar, :take_back)}
          >
            <Icon name={icons.sprout}/>"Seed returned"
          </button>
        }
      </div>
    </div>
  </li>
}

view GrowOutLine(of: Progress) {
  <p class="grow-out">
    "{of.grow_out.grower} has seed for {of.plants.with_noun("plant", "plants")}, due {words.due(of.grow_out)}."
    if of.is_short { " " <span class="badge warning">"Short"</span> }
    if of.is_overdue { " " <span class="badge danger">"Overdue"</span> }
  </p>
}

fn test_advice(jars: [JarPlan]) -> Text {
  portions = jars.map(it => "{words.seeds(it.share.test_size)} from jar {it.forecast.jar.number}")
  "Test it first, with {locale.list(portions)}. Until that's counted, its rate is only a guess."
}
