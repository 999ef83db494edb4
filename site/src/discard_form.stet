import ./desk { Form, NumberField }
import ./rules/jar { Entry, Jar, Seeds }
import ./store
import ./words

pub view DiscardForm(of: Jar) {
  var count: Int? = none

  fn submit() {
    seeds = Seeds.of(@count else 0) else return desk.complain(desk.count_needed)
    store.log(of.number, Entry { day: store.today, use: :discarded(seeds) }) catch refusal {
      return desk.refuse(refusal)
    }

    desk.finish("Took {words.seeds(seeds)} out of jar {of.number}.")
  }

  <Form
    title="Throw seed away"
    about="For seed that was spilled, eaten or given up on. Jar {of.number} has {words.seeds(of.seeds())}."
    button="Take them out"
    on.submit={submit()}
  >
    <NumberField label="Seeds" number={edit @count}/>
  </Form>
}
