// Shelving a new jar, and correcting the label of one that's there.
import router
import text_search
import unicode
import widgets/combobox
import ./desk { Form, NumberField }
import ./rules/crops { Crop, Name, Variety }
import ./rules/jar { HarvestYear, Jar, Label, Seeds }
import ./store

pub view AddJarForm() {
  fn add(label: Label) {
    number = store.add(label) catch refusal { return desk.refuse(refusal) }
    desk.finish("Shelved as jar {number}.")
    router.push("#jar-{number}")
  }

  <LabelForm
    title="Add a jar"
    about="This is for seed that was given or bought. If it was grown from one of your jars, use “Seed returned” on that jar."
    button="Shelve it"
    first={none}
    on.done={add(value)}
  />
}

pub view RelabelForm(of: Jar) {
  var seen = of.label

  fn relabel(label: Label) {
    store.relabel(of.number, @seen, label) catch refusal { return desk.refuse(refusal) }
    kept = (store.library.jar(of.number) else panic("the form's jar is missing")).label
    if kept == label { return desk.finish("The label is corrected.") }
    desk.finish("Saved, but spelled “{kept.variety.name}” like the variety's other jars.")
  }

  <LabelForm
    title="Correct jar {of.number}'s label"
    about="This is only for mistakes. Never top up a jar with new seed, which needs a history of its own."
    button="Save"
    first={@seen}
    on.done={relabel(value)}
  />
}

view LabelForm(title: Str, about: Str, button: Str, first: Label?, on.done: Label) {
  var crop: Crop? = first?.variety.crop
  var name: Text = first?.variety.name else ""
  var year: Int? = first?.harvest_year else (store.season - 1)
  var count: Int? = first?.first_count
  var grower: Text = first?.grower else ""

  fn submit() {
    chosen = @crop else return desk.complain("Choose a crop.")
    typed = Name.of(unicode.trim(@name)) else return desk.complain("Give the variety's name.")
    harvest_year = HarvestYear.of(@year else 0) else return desk.complain(desk.year_needed)
    first_count = Seeds.of(@count else 0) else return desk.complain(desk.count_needed)
    variety = Variety { crop: chosen, name: typed }
    on.done(Label { variety, harvest_year, first_count, grower: unicode.trim(@grower) })
  }

  <Form title={title} about={about} button={button} on.submit={submit()}>
    <div class="fields">
      <label>
        "Crop"
        <select value={edit @crop}>
          <option value="">"Choose…"</option>
          for choice in Crop.all { <option value={choice.name}>{choice.label}</option> }
        </select>
      </label>
      <label>
        "Variety"
        <combobox.Combobox
          text={@name}
          options={known_names(@crop, @name)}
          on.input={@name = value}
          on.pick={@name = value}
        >
          view row(known) { {known} }
        </combobox.Combobox>
      </label>
      <NumberField label="Harvest year" number={edit @year}/>
      <NumberField label="Starting seeds" number={edit @count}/>
    </div>
    <label>"Grown by" <input placeholder="Optional" value={edit @grower}/></label>
  </Form>
}

// Offering the names on the shelf keeps a variety from being split by its spelling.
fn known_names(crop: Crop?, typed: Str) -> List<Text> {
  store.plans.filter_map(it => {
    name: Text = it.variety.name
    if it.variety.crop == crop and name != typed and text_search.contains(name, typed) {
      name
    } else {
      none
    }
  })
}
