// Seed that a gardener has grown from one of the jars and brought back.
import locale
import router
import unicode
import ./desk { Form, NumberField }
import ./rules/jar { HarvestYear, Jar, Seeds }
import ./rules/library { Harvest }
import ./rules/progress { Progress }
import ./rules/seasons
import ./store
import ./words

// What the seed ends.
type Choice = undecided | no_grow_out | grow_out(Int)

// The form opens on a jar, or on a grow-out, which is then chosen already.
pub view ReturnForm(opened_on: Jar, first: Progress? = none) {
  var choice: Choice = if first is some(it) { :grow_out(it.grow_out.number) } else { :undecided }
  var year: Int? = if first is some(it) { year_of(it) } else { likeliest_year(opened_on) }
  var count: Int? = none
  var grower: Text = first?.grow_out.grower else ""

  // The year and the grower as they were before a grow-out's were filled in.
  var own: (Int?, Text) = (likeliest_year(opened_on), "")

  // The one that's chosen stays, even if another tab ends it, so that shelving it is refused.
  live chosen = store.grow_outs.first_where(it => @choice == :grow_out(it.grow_out.number))
  live open = store.growing_of(opened_on.label.variety)
  live parent = @chosen?.main_jar else opened_on.number

  fn choose(of: Progress) {
    if @choice is not :grow_out(_) { @own = (@year, @grower) }
    (@choice, @year, @grower) = (:grow_out(of.grow_out.number), year_of(of), of.grow_out.grower)
  }

  // Someone else's seed mustn't keep the name or the year that was filled in.
  fn choose_none() {
    if @chosen is some(left) {
      if @year == year_of(left) { @year = @own.0 }
      if @grower == left.grow_out.grower { @grower = @own.1 }
    }

    @choice = :no_grow_out
  }

  fn submit() {
    if @choice is :undecided and not @open.is_empty() {
      return desk.complain("Choose the grow-out that this seed ends, or none.")
    }

    harvest_year = HarvestYear.of(@year else 0) else return desk.complain(desk.year_needed)
    seeds = Seeds.of(@count else 0) else return desk.complain(desk.count_needed)
    name = unicode.trim(@grower)
    number = {
      if @choice is :grow_out(ended) {
        store.bring_home(ended, harvest_year, seeds, name)
      } else {
        store.take_back(Harvest { parent: @parent, year: harvest_year, seeds, grower: name })
      }
    } catch refusal {
      return desk.refuse(refusal)
    }

    desk.finish("Put it in a clean jar, and write {number} on the lid.")
    router.push("#jar-{number}")
  }

  <Form
    title="{opened_on.label.variety.name} came back"
    about="Returned seed gets a new jar and a history of its own. Jar {@parent} stays just as it is, so don't mix them."
    button="Shelve it"
    on.submit={submit()}
  >
    if not @open.is_empty() or @choice is not :undecided {
      <fieldset>
        <legend>"Which grow-out does it end?"</legend>
        for it in @open key it.grow_out.number {
          <label>
            <input
              type="radio"
              name="grow-out"
              checked={@choice == :grow_out(it.grow_out.number)}
              on.change={choose(it)}
            />
            "{it.grow_out.grower}'s {words.seeds(it.seeds())}, sent {locale.date(it.first_sent)}"
          </label>
        }
        <label>
          <input
            type="radio"
            name="grow-out"
            checked={@choice is :no_grow_out}
            on.change={choose_none()}
          />
          "None"
        </label>
      </fieldset>
    }
    <div class="fields">
      <NumberField label="Seeds returned" number={edit @count}/>
      <NumberField label="Harvest year" number={edit @year}/>
    </div>
    <label>"Grown by" <input placeholder="Optional" value={edit @grower}/></label>
  </Form>
}

fn year_of(chosen: Progress) -> Int { min(chosen.grow_out.due_year(), store.today.year) }

// An early crop comes back from a grower before the season turns.
fn likeliest_year(parent: Jar) -> Int {
  is_with_grower = store.is_with_grower(parent.label.variety)
  latest = if is_with_grower { seasons.last_sown(store.today) } else { store.season - 1 }
  max(latest, parent.label.harvest_year)
}
