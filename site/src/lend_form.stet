// Logging a loan. The log has to be true, so a volunteer can go past the suggestion, but has to say
// so if that reaches the reserve.
import time { Date }
import unicode
import ./desk { DayField, Form, NumberField }
import ./rules/jar { Entry, Seeds }
import ./rules/plan { JarPlan }
import ./store
import ./words

pub view LendForm(of: JarPlan) {
  var packets: Int? = if of.share.packets > 0 { 1 } else { none }
  var size: Int? = if of.share.packet_size > 0 { of.share.packet_size } else { none }
  var borrower = ""
  var day: Date? = store.today

  // How many of the reserve's seeds the volunteer has agreed to. A larger loan asks again.
  var agreed = 0

  live number = of.forecast.jar.number
  live total = (Seeds.of(@packets else 0) else 0) * (Seeds.of(@size else 0) else 0)
  live from_reserve = if @total <= of.share.stock.seeds { of.share.from_reserve(@total) } else { 0 }

  fn submit() {
    count = Seeds.of(@packets else 0) else return desk.complain("Give the number of packets.")
    seeds_each = Seeds.of(@size else 0) else return desk.complain("Give the seeds in a packet.")
    lent_on = @day else return desk.complain(desk.day_needed)
    if @from_reserve > @agreed { return desk.complain("Lend less, or tick the box.") }
    entry = Entry { day: lent_on, use: :lent(count, seeds_each, unicode.trim(@borrower)) }
    store.log(@number, entry) catch refusal { return desk.refuse(refusal) }
    desk.finish("Lent {words.packets(count, seeds_each)} from jar {@number}.")
  }

  <Form
    title="Lend {of.forecast.jar.label.variety.name}"
    about={advice(of)}
    button="Log the loan"
    on.submit={submit()}
  >
    <div class="fields">
      <NumberField label="Packets" number={edit @packets}/>
      <NumberField label="Seeds in each" number={edit @size}/>
      <label>"Borrower" <input placeholder="Optional" value={edit @borrower}/></label>
      <DayField label="Lent on" day={edit @day}/>
    </div>
    if @from_reserve > 0 {
      <div class="alert warning">
        <label>
          <input
            type="checkbox"
            checked={@from_reserve <= @agreed}
            on.change={@agreed = if checked { @from_reserve } else { 0 }}
          />
          "Take {words.seeds(@from_reserve)} from the reserve anyway"
        </label>
      </div>
    }
  </Form>
}

fn advice(of: JarPlan) -> Text {
  (share, rate) = (of.share, of.share.stock.likely)
  if store.must_regrow(of.forecast.jar.label.variety) {
    return "This variety has to be regrown, so its seed is better sent to a grower."
  }

  if share.packet_size == 0 { return "At {rate}%, this seed is too weak to lend." }
  if share.packets == 0 {
    if of.waiting_for.is_empty() { return "This jar has no packet to spare." }
    return "This jar has no packet to spare while it's waiting for {words.jars(of.waiting_for)} to be counted."
  }

  seedlings = share.packet_size * rate / 100
  "It can spare {words.packets(share.packets, share.packet_size)}. At {rate}%, each should give about {seedlings} seedlings."
}
