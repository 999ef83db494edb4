// Ending a grow-out that will bring no seed back.
import time { Date }
import unicode
import ./desk { DayField, Form }
import ./rules/progress { Progress }
import ./store
import ./words

pub view FailureForm(of: Progress) {
  var day: Date? = store.today
  var reason = ""

  fn submit() {
    failed_on = @day else return desk.complain(desk.day_needed)
    store.record_failure(of.grow_out.number, failed_on, unicode.trim(@reason)) catch refusal {
      return desk.refuse(refusal)
    }

    desk.finish("The failure is recorded.")
  }

  <Form
    title="{words.grow_out(of)} failed"
    about="This ends the grow-out. The seed that was sent stays subtracted."
    button="Record it"
    on.submit={submit()}
  >
    <DayField label="Failed on" day={edit @day}/>
    <label>"Reason" <input placeholder="Optional" value={edit @reason}/></label>
  </Form>
}
