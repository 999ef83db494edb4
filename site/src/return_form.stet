// Seed that a gardener has grown from one of the jars and brought back.
import router
import unicode
import ./desk { Form, NumberField }
import ./rules/jar { HarvestYear, Jar, Seeds }
import ./rules/library { Harvest }
import ./rules/seasons
import ./store

pub view ReturnForm(parent: Jar) {
  var year: Int? = likeliest_year(parent)
  var count: Int? = none
  var grower: Text = store.plan_of(parent.label.variety)?.errand?.grower else ""

  fn submit() {
    harvest_year = HarvestYear.of(@year else 0) else return desk.complain(desk.year_needed)
    seeds = Seeds.of(@count else 0) else return desk.complain(desk.count_needed)
    harvest = Harvest {
      parent: parent.number,
      year: harvest_year,
      seeds,
      grower: unicode.trim(@grower),
    }

    number = store.take_back(harvest) catch refusal { return desk.refuse(refusal) }
    desk.finish("Put it in a clean jar, and write {number} on the lid.")
    router.push("#jar-{number}")
  }

  <Form
    title="{parent.label.variety.name} came back"
    about="Returned seed gets a new jar and a history of its own. Jar {parent.number} stays just as it is, so don't mix them."
    button="Shelve it"
    on.submit={submit()}
  >
    <div class="fields">
      <NumberField label="Seeds returned" number={edit @count}/>
      <NumberField label="Harvest year" number={edit @year}/>
    </div>
    <label>"Grown by" <input placeholder="Optional" value={edit @grower}/></label>
  </Form>
}

// An early crop comes back from this season's grower before the season turns.
fn likeliest_year(parent: Jar) -> Int {
  is_with_grower = store.is_with_grower(parent.label.variety)
  latest = if is_with_grower { seasons.last_sown(store.today) } else { store.season - 1 }
  max(latest, parent.label.harvest_year)
}
