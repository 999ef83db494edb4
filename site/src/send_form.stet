// Giving seed to a gardener who will regrow it. This is what the reserve is for, so it may be used.
import time { Date }
import unicode
import ./desk { DayField, Form, NumberField }
import ./rules/jar { Seeds }
import ./rules/library { Sending }
import ./rules/plan { Plan }
import ./store
import ./words

data Portion { key number: Int, left: Int, seeds: Int? }

fn suggested(of: Plan) -> List<Portion> {
  of.jars.filter(it => it.share.stock.seeds > 0).map(it => {
    Portion { number: it.forecast.jar.number, left: it.share.stock.seeds, seeds: it.sowing }
  })
}

pub view SendForm(of: Plan) {
  var portions = suggested(of)
  var grower = ""
  var day: Date? = store.today
  var takes_two_years = of.variety.crop.is_biennial()

  fn submit() {
    name = unicode.trim(@grower)
    if name.is_empty() {
      return desk.complain("Give the grower's name, so that you can ask later.")
    }

    sent_on = @day else return desk.complain(desk.day_needed)
    var sendings = List<Sending>()
    for portion in @portions {
      count = portion.seeds else 0
      if count == 0 { continue }
      seeds = Seeds.of(count) else return desk.complain(desk.count_needed)
      sendings.push(Sending {
        jar: portion.number,
        seeds,
        grower: name,
        day: sent_on,
        takes_two_years: @takes_two_years,
      })
    }

    if sendings.is_empty() { return desk.complain(desk.count_needed) }
    store.send(sendings) catch refusal { return desk.refuse(refusal) }
    desk.finish("{words.seeds(sendings.sum(it => it.seeds))} went to {name}.")
  }

  <Form
    title="Regrow {of.variety.name}"
    about="{words.sowing(of)} This may use the reserve, which is what it's kept for."
    button="Send it"
    on.submit={submit()}
  >
    <div class="fields">
      <label>"Grower" <input value={edit @grower}/></label>
      <DayField label="Sent on" day={edit @day}/>
      for i, portion in @portions {
        <NumberField
          label="From jar {portion.number}'s {words.seeds(portion.left)}"
          number={edit @portions[i].seeds}
        />
      }
    </div>
    <label>
      <input type="checkbox" checked={edit @takes_two_years}/>"Seeds in its second year"
    </label>
    if @day is some(sent_on)
        and store.library.to_join(@grower, of.variety, sent_on) is some(joined) {
      <p id="joins" class="alert">
        "This joins {joined.grower}'s grow-out, which stays due {words.due(joined)}."
      </p>
    }
  </Form>
}
