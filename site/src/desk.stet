// The job that a volunteer has open, and the dialog that every job's form sits in.
import locale
import time { Date }
import widgets/dialog
import widgets/toasts
import ./rules/crops { Variety }
import ./rules/jar { Towel }
import ./rules/refusals { Refusal }
import ./words

pub type Job =
  | add_jar
  | restore
  | send(Variety)
  | on_jar(number: Int, work: JarJob)
  | bring_home(grow_out: Int)
  | record_failure(grow_out: Int)

pub type JarJob = relabel | discard | pour | lend | take_back | start_test | count(Date, Towel)

pub const year_needed = "Give the harvest year in full, such as 2024."
pub const day_needed = "Give the date."
pub const count_needed = "Give the number of seeds, from 1 to 1,000,000. An estimate will do."

pub var job: Job? = none
var problem: Text? = none

pub fn open(chosen: Job) { (@job, @problem) = (chosen, none) }

pub fn open_on(number: Int, work: JarJob) { open(:on_jar(number, work)) }

pub fn close() { @job = none }

pub fn finish(news: Str) {
  close()
  toasts.show(news, kind: :success)
}

// Keeps the form open, and says what has to change.
pub fn complain(message: Str) { @problem = message }

pub fn clear_complaint() { @problem = none }

pub fn refuse(refusal: Refusal) { complain(explain(refusal)) }

pub fn explain(refusal: Refusal) -> Text {
  match refusal {
    // Counts
    :too_few_seeds(left) => "The jar has only {words.seeds(left)}."
    :too_many_seeds(number, seeds) =>
      "Jar {number} would have {words.seeds(seeds)}, and a jar can't hold over a million."
    :already_used(used) => "The log shows {words.seeds(used)} taken out, so it held at least that."
    :used_beyond_pours(used) => "The log shows {words.seeds(used)} taken out beyond what was poured in, so it began with at least that."

    // Days and harvest years
    :in_the_future => "That's still in the future."
    :before_harvest => "That's before this seed was harvested."
    :before_pour(day) => "That's before seed was poured into this jar, on {locale.date(day)}, so it would count for seed that wasn't on the towel. Erase the pour first."
    :before_last_sending(day) =>
      "That's before the grower's last seed was sent, on {locale.date(day)}."
    :harvest_after_entry(day) =>
      "The log has an entry from {locale.date(day)}, before that harvest."
    :harvest_after_return(day) => "It came back on {locale.date(day)}, before that harvest."
    :older_than_parent(year) => "It can't be older than the {year} seed that it was grown from."
    :newer_than_child(number, year) =>
      "It can't be newer than jar {number}'s {year} seed, which was grown from it."

    // Names
    :unlike_parent(number, variety) => "It was grown from jar {number}, {words.variety(variety)}, so it can't join another variety on the shelf. If it has crossed, give it a new name."

    // Grow-outs
    :with_growers(growers) => "Seed from this jar is still with {locale.list(Set.of(growers).keys())}, so it can't be removed until that's returned or has failed."
    :returned_jar_is_shelved(number) =>
      "It can't be reopened while its seed is on the shelf, as jar {number}."

    // Pours
    :same_jar => "A jar can't be poured into itself."
    :different_varieties => "Those jars are of different varieties."
    :mixes_returned_seed(number) => "Jar {number} is returned seed, which keeps a history of its own. Mixing it would make old seed look younger."
    :mixes_harvest_years(from_year, into_year) => "Those jars are of different harvest years, {from_year} and {into_year}. Mixed, some of the seed would go by the wrong age."
    :towel_waiting(number) =>
      "Jar {number} has a towel waiting, and its count would go to the wrong seed. Count it first."
    :mixes_uncounted_seed(from, into) => "Jar {from} has no counted towel, so its seed could be dead, and jar {into}'s test would vouch for it. Count a towel from jar {from} first."
    :mixes_weaker_seed(weaker, likely, stronger, low) => "Jar {weaker}'s seed is too weak to mix with jar {stronger}'s. Its best estimate for next season is {likely}%, and jar {stronger}'s range starts at {low}%. Keep them apart."
    :takes_variety_off_list =>
      "That would take the variety off the list to regrow, though its seed would be no better."

    // Taking a pour back
    :poured_jar_removed(number) => "Jar {number} has been removed, so the pour can't be taken back."
    :poured_seed_used(number, left, poured) => "Jar {number} has only {words.seeds(left)} now, so it can't give back the {poured.with_commas()} poured in."

    // Other tabs
    :no_such_jar => "That jar has been removed."
    :no_such_entry => "That entry has been changed in another tab."
    :label_changed => "That label has been changed in another tab. Cancel, and look again."
    :no_such_grow_out => "That grow-out has been erased in another tab."
    :already_ended => "That grow-out has already been ended in another tab."
    :already_open => "That grow-out has already been reopened in another tab."
  }
}

// A stray click outside doesn't close this, since that would lose what was typed.
pub view Form(title: Str, about: Str, button: Str, on.submit, children: view()) {
  <dialog.AlertDialog role="dialog" aria-label={title} on.close={close()}>
    <form on.submit={on.submit()} on.input={clear_complaint()}>
      <hgroup><h2>{title}</h2><p>{about}</p></hgroup>
      children()
      if @problem is some(message) { <p class="alert danger" role="alert">{message}</p> }
      <footer>
        <button type="button" on.click={close()}>"Cancel"</button>
        <button class="primary">{button}</button>
      </footer>
    </form>
  </dialog.AlertDialog>
}

pub view DayField(label: Str, edit day: Date?) {
  <label>{label} <input type="date" value={edit @day}/></label>
}

pub view NumberField(label: Str, edit number: Int?, ...input) {
  <label>{label} <input inputmode="numeric" autocomplete="off" value={edit @number} .../></label>
}
