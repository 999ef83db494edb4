// The library as this browser has saved it, and all that follows from it.
import json { Json }
import locale
import storage
import time { Date }
import extra/undo
import ./rules/crops { Variety }
import ./rules/jar { Entry, HarvestYear, Jar, Label, Outcome, Seeds, Towel }
import ./rules/library { Harvest, Library, Sending }
import ./rules/plan { JarPlan, Plan }
import ./rules/pour { Pour }
import ./rules/progress { Progress }
import ./rules/refusals { Refusal }
import ./rules/sample
import ./rules/seasons

pub const saved_as = "seed-jars"

data Saved { library: Library, is_sample: Bool = false }
Saved is Json

pub var today = local_day()

// A seed library's laptop may be left open for days.
task follow_the_date {
  loop {
    await sleep(1m)
    if local_day() != @today { @today = local_day() }
  }
}

fn local_day() -> Date {
  locale.local_date(Clock.now()) else panic("the clock is off the calendar")
}

var first_visit = Saved { library: sample.as_of(local_day()), is_sample: true }
var history = undo.History<Saved>.new(max_steps: 50)

// Undo would erase another tab's work, so it forgets its steps when that tab saves.
live slot = storage.slot(saved_as, @first_visit, on.outside_change: @history.clear())

pub live library = @slot.value.library
pub live is_sample = @slot.value.is_sample
pub live is_unreadable = @slot.is_unreadable
pub live misdated = @library.misdated(@today)
pub live season = seasons.season_of(@today)
pub live plans = plan.all(@library.jars, @today)
pub live jar_plans = @plans.flat_map(it => it.jars)
pub live grow_outs = progress.all(@library, @jar_plans, @today)
pub live growing = progress.still_open(@grow_outs)

// The towels that are nearest to being ready come first.
pub live waiting_towels =
  @library.jars.flat_map(it => it.waiting_towels(@today)).sorted_by(it => it.days_left)

pub fn grow_out(number: Int) -> Progress? {
  @grow_outs.first_where(it => it.grow_out.number == number)
}

pub fn is_with_grower(variety: Variety) -> Bool { progress.is_with_grower(variety, @growing) }

pub fn growing_of(variety: Variety) -> List<Progress> {
  @growing.filter(it => it.variety == variety)
}

pub fn jar_plan(number: Int) -> JarPlan? {
  @jar_plans.first_where(it => it.forecast.jar.number == number)
}

pub fn others_of_variety(of: Jar) -> List<Jar> {
  @library.jars.filter(it => it.label.variety == of.label.variety and it.number != of.number)
}

pub fn must_regrow(variety: Variety) -> Bool { plan_of(variety)?.must_regrow() == true }

pub fn plan_of(variety: Variety) -> Plan? { @plans.first_where(it => it.variety == variety) }

// Every change to a jar goes through here. It's saved whole or not at all, and is one step for
// Undo.
fn change<R: Owned>(make_change: pure fn(edit Saved) -> R fails Refusal) -> R fails Refusal {
  (before, outcome) = @slot.change(saved => (copy saved, make_change(edit saved)))
  @history.record(before)
  outcome
}

pub fn add(label: Label) -> Int {
  day = @today
  change(saved => saved.library.add(label, day))
}

pub fn take_back(harvest: Harvest) -> Int {
  day = @today
  change(saved => saved.library.take_back(harvest, day))
}

pub fn bring_home(number: Int, year: HarvestYear, seeds: Seeds, grower: Str) -> Int {
  day = @today
  change(saved => saved.library.bring_home(number, year, seeds, grower, day))
}

pub fn record_failure(number: Int, failed_on: Date, reason: Str) {
  day = @today
  change(saved => saved.library.record_failure(number, failed_on, reason, day))
}

pub fn reopen(number: Int) { change(saved => saved.library.reopen(number)) }

// A correction replaces the whole label, so that has to be the one that the volunteer saw.
pub fn relabel(number: Int, seen: Label, label: Label) {
  day = @today
  change(saved => {
    if saved.library.jar(number) is some(found) and found.label != seen {
      fail Refusal.label_changed
    }

    saved.library.relabel(number, label, day)
  })
}

pub fn log(number: Int, entry: Entry) {
  day = @today
  change(saved => saved.library.log(number, entry, day))
}

pub fn send(sendings: [Sending]) {
  day = @today
  change(saved => {
    for sending in sendings { _ = saved.library.send(sending, day) }
  })
}

pub fn settle(number: Int, day: Date, towel: Towel, outcome: Outcome) {
  change(saved => saved.library.settle(number, day, towel, outcome))
}

pub fn pour(from: Int, into: Int) -> Pour {
  day = @today
  change(saved => saved.library.pour(from, into, day))
}

pub fn erase(number: Int, entry: Entry) {
  change(saved => if pour.of_line(number, entry) is some(made) {
    saved.library.erase_pour(made)
  } else {
    saved.library.erase(number, entry)
  })
}

pub fn remove(number: Int) { change(saved => saved.library.remove(number)) }

pub fn replace_library(replacement: Library) {
  before = @slot.change(saved => replace(edit saved, Saved { library: replacement }))
  @history.record(before)
}

pub live can_undo = @history.can_undo()
pub live can_redo = @history.can_redo()

// These return false if there turns out to be no step, since another tab has just saved.
pub fn undo_change() -> Bool {
  @slot.read_again()
  var saved = copy @slot.value
  if not @history.undo(edit saved) { return false }
  @slot.set(saved)
  true
}

pub fn redo_change() -> Bool {
  @slot.read_again()
  var saved = copy @slot.value
  if not @history.redo(edit saved) { return false }
  @slot.set(saved)
  true
}
