// The towels that are under way, and the schedule of tests to come.
import fields
import time { Date }
import extra/data_table
import ./desk
import ./rules/crops { Crop }
import ./rules/plan { JarPlan }
import ./rules/retest { Retest }
import ./store
import ./waiting_towels { WaitingTowels }
import ./words

data Planned { number: Int, name: Text, crop: Crop, day: Date, why: Text, seeds: Int }
Planned is fields.Fields

live planned = store.jar_plans.filter_map(it => {
  (jar, next) = (it.forecast.jar, try it.retest())
  Planned {
    number: jar.number,
    name: jar.label.variety.name,
    crop: jar.label.variety.crop,
    day: next.day,
    why: why(it, next),
    seeds: it.share.test_size,
  }
})

fn why(of: JarPlan, next: Retest) -> Text {
  today = of.forecast.today
  rates = of.forecast.on(max(next.day, today))
  when = if next.day <= today { "now" } else { "then" }
  match next.reason {
    :never_tested if of.share.tests_reserve() =>
      "It has no counted test, and this one uses the reserve"
    :never_tested => "It has no counted test"
    :unsure => "By {when} it could be anywhere from {rates.low} to {rates.high}%"
    :has_dropped => "By {when} it should be down to {rates.likely}%"
  }
}

const columns = [
  data_table.column("name", "Jar"),
  data_table.column("day", "When"),
  data_table.column("why", "Why", cell_class: "wrap"),
  data_table.column("seeds", "Seeds"),
  data_table.actions_column("Start", width: 96),
]

pub view TestsPage() {
  live table = data_table.table(@planned, it => "{it.number}", columns, default_sort: "day")

  <title>"Tests · Seed Jars"</title>
  <hgroup>
    <h1>"Towel tests"</h1>
    <p>
      "A test costs seed, so a jar is only scheduled once there's something to learn. A test never uses the reserve of a jar that has been counted."
    </p>
  </hgroup>
  <section class="stack">
    <h2>"On the towel"</h2>
    if store.waiting_towels.is_empty() { <p class="muted">"No towel is waiting to be counted."</p> }
    <WaitingTowels towels={store.waiting_towels}/>
  </section>
  <section id="schedule" class="stack">
    <h2>"Schedule"</h2>
    <data_table.Table table={@table} label="Schedule" empty="No test is worth its seeds just now.">
      view cell(it, field) {
        match field {
          "name" => {
            <a href="#jar-{it.number}">{it.name}</a> <small class="muted">
              " {it.crop.label} · jar {it.number}"
            </small>
          }
          "day" => if it.day <= store.today {
            <span class="badge warning">"Due now"</span>
          } else {
            "{words.month(it.day)}"
          }
          "actions" => <button
            class="small"
            class.ghost={it.day > store.today}
            aria-label="Start a test of jar {it.number}"
            on.click={desk.open_on(it.number, :start_test)}
          >
            "Start"
          </button>
          else => "{@table.cell_text(it, field)}"
        }
      }
    </data_table.Table>
    if @table.page_count > 1 { <data_table.Footer table={@table}/> }
  </section>
}
