// Starting a towel test, and counting it some days later.
import locale
import time { Date }
import ./desk { DayField, Form, NumberField }
import ./rules/jar { Entry, Jar, Outcome, Towel, TowelSize }
import ./rules/plan { JarPlan }
import ./rules/reserve
import ./store
import ./towel
import ./words

pub view StartTestForm(of: JarPlan) {
  var sown: Int? = if of.share.test_size > 0 {
    of.share.test_size
  } else {
    min(reserve.smallest_test, of.share.stock.seeds)
  }

  var sprouted: Int? = none
  var day: Date? = store.today
  live jar = of.forecast.jar

  fn submit() {
    size = TowelSize.of(@sown else 0) else return desk.complain("Sow from 1 to 100 seeds.")
    sown_on = @day else return desk.complain(desk.day_needed)
    outcome: Outcome = if @sprouted is some(count) { :sprouted(count) } else { :waiting }
    if not jar.fits(outcome, size) { return desk.complain(count_needed(size)) }
    store.log(@jar.number, Entry {
      day: sown_on,
      use: :tested(Towel { sown: size, outcome }),
    }) catch refusal {
      return desk.refuse(refusal)
    }

    desk.finish("Took {words.seeds(size)} from jar {@jar.number} for the test.")
  }

  <Form
    title="Test {@jar.label.variety.name}"
    about="Take seeds from jar {@jar.number} without choosing them, roll them in a damp towel, and keep it warm for {@jar.label.variety.crop.days} days."
    button="Log the test"
    on.submit={submit()}
  >
    <div class="fields">
      <NumberField label="Seeds sown" number={edit @sown}/>
      <DayField label="Sown on" day={edit @day}/>
    </div>
    <NumberField
      label="Seeds that sprouted"
      placeholder="Leave blank to count them later"
      number={edit @sprouted}
    />
    if @sown is some(size) and 0 < size <= @jar.seeds() and of.share.from_reserve(size) > 0 {
      <p class="alert warning">
        "That takes {words.seeds(of.share.from_reserve(size))} from the reserve."
      </p>
    }
  </Form>
}

fn count_needed(sown: Int) -> Text { "Give the number that sprouted, from 0 to {sown}." }

pub view CountForm(of: Jar, day: Date, waiting: Towel) {
  var seeds = List.filled(waiting.sown, false)
  var count: Int? = none

  // On a phone, focusing the number would raise a keyboard over the towel.
  var is_touch = Window.matches_media("(pointer: coarse)")

  fn show_typed_count() {
    typed = @count else 0
    @seeds = List.filled_by(waiting.sown, i => i < typed)
  }

  fn settle(outcome: Outcome) {
    if not jar.fits(outcome, waiting.sown) { return desk.complain(count_needed(waiting.sown)) }
    before = rate_today(of.number)
    store.settle(of.number, day, waiting, outcome) catch refusal { return desk.refuse(refusal) }
    desk.finish(
      if outcome is :spoiled {
        "Marked as spoiled. Its seeds stay subtracted."
      } else {
        "Jar {of.number} was put at {before}%, and is now put at {rate_today(of.number)}%."
      }
    )
  }

  fn submit() {
    sprouted = @count else return desk.complain(count_needed(waiting.sown))
    settle(:sprouted(sprouted))
  }

  <Form
    title="Count {of.label.variety.name}"
    about="Sown on {locale.date(day)}. Tap each seed that has a root and a shoot, or type the number."
    button="Save the count"
    on.submit={submit()}
  >
    <towel.Towel
      crop={of.label.variety.crop}
      sprouted={@seeds}
      on.tap={
        @seeds[value] = not @seeds[value]
        @count = @seeds.count(has_sprouted => has_sprouted)
      }
    />
    <div class="fields">
      <NumberField
        label="Sprouted, of {waiting.sown}"
        autofocus={not @is_touch}
        number={edit @count}
        on.input={show_typed_count()}
      />
      <button type="button" on.click={settle(:spoiled)}>"The towel spoiled"</button>
    </div>
  </Form>
}

fn rate_today(number: Int) -> Int {
  (store.jar_plan(number) else panic("the form's jar is missing")).share.stock.likely
}
