// A variety that has to be regrown: why, how much to sow, and who has it.
import icons { Icon }
import locale
import ./desk
import ./jar_picture { JarPicture }
import ./rules/plan { Plan }
import ./words

pub view RegrowCard(of: Plan) {
  best = of.jars.first_where(it => it.sowing > 0) else of.jars[0]
  name = of.variety.name

  <li class="card">
    <JarPicture of={best}/>
    <div class="details">
      <hgroup>
        <h3><a href="#jar-{best.forecast.jar.number}">{name}</a></h3>
        <p>
          "{of.variety.crop.label} "
          if of.is_with_grower() {
            <span class="badge urgency-safe">"With a grower"</span>
          } else {
            <span class="badge urgency-{of.urgency().name}">{of.urgency().label}</span>
          }
        </p>
      </hgroup>
      <p class="why">{words.prospects(of)}</p>
      if not of.is_with_grower() { <p class="sowing">{words.sowing(of)}</p> }
      if of.errand is some(errand) {
        <p class="errand">
          "{errand.grower} took seed on {locale.date(errand.day)}, and none is back yet."
        </p>
      }
      <div class="row">
        if of.seeds() > 0 {
          <button
            class.primary={not of.is_with_grower()}
            aria-label="Send to a grower: {name}"
            on.click={desk.open(:send(of.variety))}
          >
            "Send to a grower"
          </button>
        }
        if of.errand is some(errand) {
          <button
            aria-label="Seed returned: {name}"
            on.click={desk.open_on(errand.number, :take_back)}
          >
            <Icon name={icons.sprout}/>"Seed returned"
          </button>
        }
      </div>
    </div>
  </li>
}
