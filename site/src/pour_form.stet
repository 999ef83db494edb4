// Tipping a jar into another of its variety.
import time { Date }
import ./desk { Form }
import ./rules/jar { Jar }
import ./rules/library { Library }
import ./rules/refusals { Refusal }
import ./store
import ./words

type Preview = will_hold(number: Int, seeds: Int) | refused(Refusal)

pub view PourForm(of: Jar) {
  live others = store.others_of_variety(of)
  var chosen: Int? = if store.others_of_variety(of) is [only] { only.number } else { none }

  // Real seed can't be unmixed, so a refusal shows as soon as the jar is picked.
  live preview = @chosen.map(into => try_out(store.library, of.number, into, store.today))

  fn submit() {
    into = @chosen else return desk.complain("Choose the jar to pour it into.")
    made = store.pour(of.number, into) catch refusal {
      if @preview != some(:refused(refusal)) { desk.refuse(refusal) }
      return
    }

    desk.finish("Poured {words.seeds(made.seeds)} into jar {into}.")
  }

  <Form
    title="Pour jar {of.number} into another"
    about="Its {words.seeds(of.seeds())} will go by the other jar's label and tests. Jar {of.number} stays on the shelf, empty, with its log."
    button="Pour it"
    on.submit={submit()}
  >
    <fieldset>
      <legend>"Which jar of {of.label.variety.name}?"</legend>
      for it in @others key it.number {
        <label>
          <input
            type="radio"
            name="into"
            checked={@chosen == it.number}
            on.change={@chosen = it.number}
          />
          "Jar {it.number}: {words.seeds(it.seeds())} of {it.label.harvest_year}"
        </label>
      }
    </fieldset>
    match @preview {
      some(:will_hold(number, seeds)) => <p id="will-hold" class="alert" role="status">
        "Jar {number} will hold {words.seeds(seeds)}."
      </p>
      some(:refused(refusal)) => <p class="alert danger" role="alert">{desk.explain(refusal)}</p>
      none => {}
    }
  </Form>
}

fn try_out(take trial: Library, from: Int, into: Int, today: Date) -> Preview {
  _ = trial.pour(from, into, today) catch refusal { return :refused(refusal) }
  :will_hold(into, (trial.jar(into) else panic("the pour's jar is missing")).seeds())
}
