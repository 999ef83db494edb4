// The first screen, which lists the varieties that gardeners should regrow.
import icons { Icon }
import widgets/toasts
import ./desk
import ./regrow_card { RegrowCard }
import ./rules/plan { Plan }
import ./store
import ./timeline { Timeline }
import ./words

live to_regrow =
  store.plans.filter(it => it.must_regrow()).sorted_by(it => store.is_with_grower(it.variety))

live unplaced = @to_regrow.filter(it => not store.is_with_grower(it.variety))

// An empty variety has nothing to offer a grower.
live offered = @unplaced.filter(it => it.seeds() > 0)

pub view SeasonPage() {
  <title>"This season · Seed Jars"</title>
  if store.plans.is_empty() {
    <Welcome/>
  } else {
    <header>
      <hgroup><h1>{headline(@to_regrow.size)}</h1><p id="summary">{summary()}</p></hgroup>
      if not @offered.is_empty() {
        <button on.click={copy_call()}>
          <Icon name={icons.clipboard_copy}/>"Copy a call for growers"
        </button>
      }
    </header>
    <ul id="regrow" class="cards">
      for it in @to_regrow { <RegrowCard of={it}/> }
    </ul>
    <div class="beside">
      <section class="card stack">
        <hgroup>
          <h2>"How long each can wait"</h2>
          <p>"A bar ends at the last safe season to regrow, if no more seed is taken."</p>
        </hgroup>
        <Timeline plans={store.plans} season={store.season}/>
      </section>
      <div class="stack"><Bench/><Key/></div>
    </div>
  }
}

view Bench() {
  ready = store.waiting_towels.count(it => it.days_left <= 0)
  due = store.jar_plans.count(it => it.retest() is some(next) and next.day <= store.today)
  packets = store.jar_plans.sum(it => it.share.packets)
  overdue = store.growing.count(it => it.is_overdue)

  <section id="bench" class="card stack">
    <h2>"On the bench"</h2>
    <ul class="list">
      <li><a href="#tests">"Towels ready to count"</a><strong>"{ready}"</strong></li>
      <li><a href="#tests">"Jars due a test"</a><strong>"{due}"</strong></li>
      <li><a href="#lending">"Packets to lend"</a><strong>{packets.with_commas()}</strong></li>
      <li><a href="#growers">"Grow-outs overdue"</a><strong>"{overdue}"</strong></li>
    </ul>
  </section>
}

view Key() {
  <section class="card stack">
    <h2>"Reading a jar"</h2>
    <p>
      "Each is drawn as full as it is. Solid seeds would sprout and hollow ones wouldn't, going by its towel tests. The dashed line marks the reserve that's kept for regrowing."
    </p>
    <a href="#about">"How it works"</a>
  </section>
}

view Welcome() {
  <div class="empty">
    <Icon name={icons.sprout}/>
    <h1>"Start with one jar"</h1>
    <p>
      "Give its crop, its harvest year and a rough count. This page then says when it has to be regrown, and each towel test makes that surer."
    </p>
    <button class="primary" on.click={desk.open(:add_jar)}>"Add a jar"</button>
  </div>
}

fn headline(count: Int) -> Text {
  if count == 0 { return "Nothing has to be regrown in {store.season}" }
  "Regrow {count.with_noun("variety", "varieties")} in {store.season}"
}

fn summary() -> Text {
  kept = store.plans.size.with_noun("variety", "varieties")
  jars = store.library.jars.size.with_noun("jar", "jars")
  shelf = "Seed dies slowly in storage. The library keeps {kept} in {jars}"
  if @to_regrow.is_empty() { return "{shelf}, and none is at risk before next season." }
  if @unplaced.is_empty() { return "{shelf}, and each one at risk has a grower." }
  "{shelf}, and {@unplaced.size} could be lost without a grower."
}

action copy_call() {
  skip if running

  if await Clipboard.write(call_for_growers(@offered)) {
    toasts.show("Copied, to paste in a newsletter or a message.", kind: :success)
  } else {
    toasts.show("This browser wouldn't copy it.", kind: :error)
  }
}

fn call_for_growers(plans: [Plan]) -> Text {
  lines = plans.map(it => {
    wait = if it.variety.crop.is_biennial() { ", and it takes two years" } else { "" }
    "- {words.variety(it.variety)}: room for {it.variety.crop.plants} plants{wait}"
  })

  """
    Can you grow one of these for seed in {store.season}? The library could lose them otherwise.

    {lines.join("\n")}

    We'll give you the seed. Please bring back some of what you save.
    """
}
