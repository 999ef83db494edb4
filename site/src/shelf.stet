// Every jar, drawn on its shelf.
import icons { Icon }
import locale
import text_search
import ./desk
import ./jar_picture { JarPicture }
import ./rules/plan { JarPlan }
import ./store
import ./words

pub view Shelf() {
  var search = ""
  live shown = in_shelf_order(store.jar_plans.filter(it => matches(it, @search)))

  <title>"Shelf · Seed Jars"</title>
  <header>
    <hgroup>
      <h1>"The shelf"</h1>
      <p>"Hollow seeds wouldn't sprout. Below the dashed line is the reserve for regrowing."</p>
    </hgroup>
    <div class="row">
      <input type="search" aria-label="Find a jar" placeholder="Find a jar" value={edit @search}/>
      <button class="primary" on.click={desk.open(:add_jar)}>
        <Icon name={icons.plus}/>"Add a jar"
      </button>
    </div>
  </header>
  if store.jar_plans.is_empty() {
    <p class="empty">
      "The shelf is bare. Add a jar with its crop, its harvest year and a rough count."
    </p>
  } else if @shown.is_empty() {
    <p class="empty">"No jar matches “{@search.trim()}”."</p>
  }
  <ul class="shelf">
    for it in @shown key it.forecast.jar.number { <ShelvedJar of={it}/> }
  </ul>
}

fn matches(it: JarPlan, search: Str) -> Bool {
  (number, label) = (it.forecast.jar.number, it.forecast.jar.label)
  if lid_number(search) is some(wanted) { return number == wanted }
  (variety, year) = (label.variety, label.harvest_year)
  written = "{variety.name} {variety.crop.label} {year} {label.grower} jar {number}"
  search.split(' ').all(word => text_search.contains(written, word))
}

// The number in a search such as "jar 2", which mustn't match part of a year or of another number.
fn lid_number(search: Str) -> Int? {
  [word, digits] = search.words().list() else return none
  if text_search.equals_no_case(word, "jar") { digits.parse_digits(10) } else { none }
}

// Jars go by crop and then by variety, with the oldest harvest first and empty jars at the end.
fn in_shelf_order(take jars: List<JarPlan>) -> List<JarPlan> {
  jars.sort_by(it => (it.forecast.jar.label.harvest_year, it.forecast.jar.number))
  locale.sort_by(edit jars, it => it.forecast.jar.label.variety.name)
  jars.sort_by(it => (it.share.stock.seeds == 0, Int(it.forecast.jar.label.variety.crop)))
  jars
}

view ShelvedJar(of: JarPlan) {
  jar = of.forecast.jar

  <li>
    <a id="shelved-{jar.number}" href="#jar-{jar.number}">
      <div class="board"><JarPicture of={of}/></div>
      <strong>{jar.label.variety.name}</strong>
      <small>"{jar.label.variety.crop.label} · jar {jar.number}"</small>
      <span class="figures">
        if jar.seeds() == 0 {
          "Empty"
        } else {
          "{of.share.stock.likely}% of {words.seeds(jar.seeds())}"
        }
      </span>
      if store.must_regrow(jar.label.variety) {
        <span class="badge urgency-this_season">"Regrow"</span>
      }
    </a>
  </li>
}
