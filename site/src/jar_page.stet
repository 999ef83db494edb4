// One jar: its figures, its decline and its log.
import icons { Icon }
import router
import widgets/dialog
import widgets/menus
import widgets/toasts
import ./chart { Chart }
import ./desk
import ./jar_log { JarLog }
import ./jar_picture { JarPicture }
import ./rules/forecast { Forecast }
import ./rules/jar { Jar }
import ./rules/leaning
import ./rules/plan { JarPlan, Plan }
import ./rules/reserve
import ./store
import ./waiting_towels { WaitingTowels }
import ./words

pub view JarPage(number: Int) {
  <a class="back" href="#shelf"><Icon name={icons.arrow_left}/>"All jars"</a>
  if store.jar_plan(number) is some(found)
      and store.plan_of(found.forecast.jar.label.variety) is some(variety_plan) {
    <Details of={found} variety_plan={variety_plan}/>
  } else {
    <title>"No such jar · Seed Jars"</title>
    <h1>"There's no jar {number}"</h1>
    <p class="muted">"It may have been removed."</p>
  }
}

view Details(of: JarPlan, variety_plan: Plan) {
  jar = of.forecast.jar
  kin = leaning.tested_kin(jar, store.library.jars)

  <title>"{jar.label.variety.name}, jar {jar.number} · Seed Jars"</title>
  <div class="heading">
    <JarPicture of={of}/>
    <hgroup>
      <h1>{jar.label.variety.name}</h1>
      <Provenance jar={jar}/>
    </hgroup>
    <Buttons jar={jar}/>
  </div>
  <Figures of={of}/>
  if not of.waiting_for.is_empty() { <WaitingFor numbers={of.waiting_for}/> }
  <div class="beside">
    <section class="card stack">
      <hgroup><h2>"How it's fading"</h2><p id="evidence">{evidence(of.forecast, kin)}</p></hgroup>
      <Chart of={of.forecast} kin={kin}/>
    </section>
    <div class="stack">
      <WaitingTowels towels={store.waiting_towels.filter(it => it.jar.number == jar.number)}/>
      <VarietyCard of={variety_plan} current={jar.number}/>
    </div>
  </div>
  <JarLog of={jar}/>
}

view Provenance(jar: Jar) {
  <p id="provenance">
    "{jar.label.variety.crop.label} · jar {jar.number} · harvested {jar.label.harvest_year}"
    if not jar.label.grower.is_empty() { " by {jar.label.grower}" }
    if jar.origin is :returned(parent, _) {
      " · grown from " <a href="#jar-{parent}">"jar {parent}"</a>
    }
  </p>
}

view Buttons(jar: Jar) {
  action remove() {
    skip if running

    number = jar.number
    detail =
      "Its log goes too. If it's only used up, keep it, since its tests still help other jars."
    if await dialog.confirm(
      "Remove jar {number}?",
      detail,
      accept: "Remove",
      is_destructive: true,
    ) {
      store.remove(number) catch refusal { return toasts.show(desk.explain(refusal), kind: :error) }
      router.push("#shelf")
    }
  }

  <div class="row">
    <button disabled={jar.seeds() == 0} on.click={desk.open_on(jar.number, :start_test)}>
      <Icon name={icons.droplets}/>"Test"
    </button>
    <button disabled={jar.seeds() == 0} on.click={desk.open_on(jar.number, :lend)}>
      <Icon name={icons.mail}/>"Lend"
    </button>
    <button on.click={desk.open_on(jar.number, :take_back)}>
      <Icon name={icons.sprout}/>"Seed returned"
    </button>
    <menus.Menu class="icon" aria-label="More for this jar">
      view label() { <Icon name={icons.ellipsis}/> }
      <menus.MenuItem disabled={jar.seeds() == 0} on.click={desk.open(:send(jar.label.variety))}>
        "Send to a grower"
      </menus.MenuItem>
      <menus.MenuItem
        disabled={jar.seeds() == 0 or store.others_of_variety(jar).is_empty()}
        on.click={desk.open_on(jar.number, :pour)}
      >
        "Pour into another jar"
      </menus.MenuItem>
      <menus.MenuItem on.click={desk.open_on(jar.number, :relabel)}>
        "Correct the label"
      </menus.MenuItem>
      <menus.MenuItem on.click={desk.open_on(jar.number, :discard)}>
        "Throw seed away"
      </menus.MenuItem>
      <menus.MenuItem on.click={remove()}>"Remove the jar"</menus.MenuItem>
    </menus.Menu>
  </div>
}

view Figures(of: JarPlan) {
  (jar, share, now) = (of.forecast.jar, of.share, of.forecast.now())
  (lending, lending_note) = lending_figure(of)
  (next_test, test_note) = test_figure(of)

  <dl class="stats">
    <div id="rate">
      <dt>"Sprouting today"</dt><dd>"{now.likely}%"</dd><dd>"Likely {now.low} to {now.high}%"</dd>
    </div>
    <div id="count">
      <dt>"Seeds in the jar"</dt>
      <dd>{jar.seeds().with_commas()}</dd>
      <dd>"{share.held.with_commas()} held in reserve"</dd>
    </div>
    <div id="to-lend"><dt>"To lend"</dt><dd>{lending}</dd><dd>{lending_note}</dd></div>
    <div id="next-test"><dt>"Next test"</dt><dd>{next_test}</dd><dd>{test_note}</dd></div>
  </dl>
}

view WaitingFor(numbers: [Int]) {
  <div id="waiting" class="alert">
    <p>
      "This jar is waiting for "
      for i, number in numbers key number {
        if i > 0 { " and " }
        <a href="#jar-{number}">"jar {number}"</a>
      }
      " to be counted. That seed could be dead, so this jar's reserve and packets are worked out without it."
    </p>
  </div>
}

fn lending_figure(of: JarPlan) -> (Text, Text) {
  share = of.share
  if share.stock.seeds == 0 { return ("None", "The jar is empty") }
  if store.must_regrow(of.forecast.jar.label.variety) { return ("None", "Kept for growers") }
  if share.packet_size == 0 {
    return ("None", "Too weak below {reserve.least_rate_to_lend}%")
  }

  if share.packets == 0 {
    if of.waiting_for.is_empty() { return ("None", "No packet to spare") }
    return ("None", "Waiting for {words.jars(of.waiting_for)}")
  }

  (share.packets.with_noun("packet", "packets"), "{words.seeds(share.packet_size)} in each")
}

fn test_figure(of: JarPlan) -> (Text, Text) {
  if of.forecast.jar.has_towel_waiting() { return ("Under way", "A towel is waiting") }
  if of.forecast.retest is none {
    has_fallen = of.forecast.fit.tests_used < leaning.samples(of.forecast.jar).size
    return (
      "None",
      if has_fallen { "Unless you doubt the towel" } else { "It wouldn't change anything" },
    )
  }

  next = of.retest() else return ("None", "No seed to spare")
  when = if next.day <= of.forecast.today { "Due now" } else { words.month(next.day) }
  source = if of.share.tests_reserve() { ", using the reserve" } else { "" }
  (when, "With {words.seeds(of.share.test_size)}{source}")
}

fn evidence(of: Forecast, kin: [Jar]) -> Text {
  (own, used) = (leaning.samples(of.jar).size, of.fit.tests_used)
  borrowed = kin.sum(other => leaning.shared_samples(other).size).with_noun("test", "tests")
  leaned_on = if kin.is_empty() {
    "what's usual for the crop"
  } else {
    "{borrowed} from {kin.size.with_noun("other jar", "other jars")} of the crop"
  }

  if own == 0 {
    "It has no counted test yet, so this leans wholly on {leaned_on}."
  } else if used < own {
    "It has fallen too fast for age alone, so this leaves out {(own - used).with_noun("earlier test", "earlier tests")}. Look for damp or weevils, and test it again if you doubt the towel."
  } else {
    "Fitted to {own.with_noun("test", "tests")} of its own, leaning on {leaned_on}."
  }
}

view VarietyCard(of: Plan, current: Int) {
  <section id="variety" class="card stack">
    <h2>"The variety"</h2>
    <p><span class="badge urgency-{of.urgency().name}">{of.urgency().label}</span></p>
    <p id="prospects">{words.prospects(of)}</p>
    <p class="muted">
      "Regrowing it takes {of.variety.crop.plants} plants. A full reserve is enough to try twice, even if that waits until {of.season + 1}."
      if of.jars.any(it => not it.waiting_for.is_empty()) {
        " No jar relies on another's uncounted seed, so together they may hold more than that."
      }
    </p>
    <ul class="list">
      for it in of.jars key it.forecast.jar.number {
        jar = it.forecast.jar
        <li>
          <div>
            if jar.number == current {
              "This jar"
            } else {
              <a href="#jar-{jar.number}">"Jar {jar.number}"</a>
            }
            <small>"{jar.label.harvest_year} harvest, {it.share.stock.likely}% today"</small>
          </div>
          "{it.share.held.with_commas()} held"
        </li>
      }
    </ul>
  </section>
}
