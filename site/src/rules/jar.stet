// A jar holds one harvest of one variety, and any seed that's poured in. Whatever leaves or joins
// it is an entry in its log, so its count is never stored and can't drift from the log.
import json { Json }
import time { Date }
import ./crops { Variety }
import ./refusals { Refusal }

part jar/towels

pub const max_seeds = 1_000_000

pub type Seeds = Int where 1 <= it <= max_seeds, "must be from 1 to 1,000,000"
pub type HarvestYear = Int where 1900 <= it <= 9999

pub type Use =
  | tested(Towel)
  | lent(packets: Seeds, seeds_each: Seeds, borrower: Text)
  | sent_to_regrow(seeds: Seeds, grower: Text)
  | discarded(Seeds)
  | poured_out(seeds: Seeds, into: Int)
  | poured_in(seeds: Seeds, from: Int)

// A sending has the number of its grow-out, which also tells apart two that are otherwise equal.
pub data Entry { day: Date, use: Use, grow_out: Int? = none }
  where grow_out is none or use is :sent_to_regrow(_, _)

pub fn Entry.is_sending(self) -> Bool { @use is :sent_to_regrow(_, _) }

pub fn Entry.is_pour(self) -> Bool { @use is :poured_out(_, _) | :poured_in(_, _) }

pub fn Entry.seeds(self) -> Int {
  claim result >= 1

  match @use {
    :tested(towel) => towel.sown
    :lent(packets, seeds_each, _) => packets * seeds_each
    :sent_to_regrow(seeds, _) | :discarded(seeds) => seeds
    :poured_out(seeds, _) | :poured_in(seeds, _) => seeds
  }
}

// What the entry takes from its jar, which is negative for seed that's poured in.
pub fn Entry.taken(self) -> Int {
  if @use is :poured_in(_, _) { -@seeds() } else { @seeds() }
}

// What's written on a jar when it's shelved.
pub data Label { variety: Variety, harvest_year: HarvestYear, first_count: Seeds, grower: Text }

pub type Origin = donated | returned(parent: Int, day: Date)

pub type Jar {
  pub readonly number: Int,
  pub readonly label: Label,
  pub readonly origin: Origin,
  pub readonly entries: List<Entry>,
}
  // No jar gives more seed than was put in it, or holds over a million.
  claim @entries.sum(entry => entry.taken()) <= @label.first_count
  claim @label.first_count - max_seeds <= @entries.sum(entry => entry.taken())
  // This is claimed of each change and not of every jar, since a saved log may break it.
  claim every method {
    if has_no_test_before_pour(old @entries) { has_no_test_before_pour(@entries) }
  }

// A test counts for the whole jar, so it was sown no earlier than any seed that the jar had taken
// in by the time it was logged.
spec fn has_no_test_before_pour(entries: [Entry]) -> Bool {
  every i, later in entries {
    every earlier in entries[..i] {
      earlier.use is not :poured_in(_, _) or later.use is not :tested(_) or earlier.day <= later.day
    }
  }
}

pub Jar is Json

pub fn Jar.new(number: Int, take label: Label, origin: Origin) -> Jar {
  Jar { number, label, origin, entries: [] }
}

// A jar's seeds, for claims that add up many jars.
pub spec fn balance(of: Jar) -> Int {
  of.label.first_count - of.entries.sum(entry => entry.taken())
}

pub fn Jar.seeds(self) -> Int {
  claim result == balance(self) and 0 <= result <= max_seeds

  @label.first_count - @entries.sum(entry => entry.taken())
}

// Refuses a change that would leave fewer seeds than none, or more than a jar can hold.
fn Jar.check_change(self, change: Int) {
  claim succeeds == (0 <= @seeds() + change <= max_seeds)

  left = @seeds() + change
  if left < 0 { fail Refusal.too_few_seeds(@seeds()) }
  if left > max_seeds { fail Refusal.too_many_seeds(@number, left) }
}

pub fn Jar.is_grown_from(self, other: Jar) -> Bool {
  @origin is :returned(parent, _) and parent == other.number
}

fn Jar.last_poured_in(self) -> Date? {
  @entries.filter(entry => entry.use is :poured_in(_, _)).map(entry => entry.day).max()
}

pub fn Jar.has_sent_to(self, grow_out: Int) -> Bool {
  @entries.any(entry => entry.grow_out == grow_out)
}

pub fn Jar.seeds_sent_to(self, grow_out: Int) -> Int {
  @entries.sum(entry => if entry.grow_out == grow_out { entry.seeds() } else { 0 })
}

// Puts a sending from an older library in its grow-out.
pub fn Jar.mark(edit self, position: Int, grow_out: Int) {
  require @entries[position].is_sending()
  claim identical(self, Jar { ..old self, entries: @entries })
  claim @entries.map(it => (it.day, it.use)) == (old @entries).map(it => (it.day, it.use))

  @entries[position] = Entry { ..@entries[position], grow_out }
}

// The entry is a test, and seed was poured into the jar on a later day.
pub spec fn is_test_before_pour(entry: Entry, tested: Jar) -> Bool {
  entry.use is :tested(_)
    and any line in tested.entries { line.use is :poured_in(_, _) and entry.day < line.day }
}

pub fn Jar.log(edit self, entry: Entry, today: Date) {
  spec is_possible_day = entry.day <= today
    and entry.day.year >= (old @label).harvest_year
    and not is_test_before_pour(entry, old self)

  claim succeeds == (is_possible_day and 0 <= old @seeds() - entry.taken() <= max_seeds)
  claim if fails { identical(self, old self) }
  claim if succeeds { identical(self, Jar { ..old self, entries: @entries }) }
  claim if succeeds { @entries == old @entries + [entry] }
  claim if succeeds { @seeds() == old @seeds() - entry.taken() }

  // A test takes every seed that was sown and no more, however many of them sprout.
  claim if succeeds and entry.use is :tested(towel) { @seeds() == old @seeds() - towel.sown }

  if entry.day > today { fail Refusal.in_the_future }
  if entry.day.year < @label.harvest_year { fail Refusal.before_harvest }
  @check_change(-entry.taken())
  if entry.use is :tested(_) and @last_poured_in() is some(day) and entry.day < day {
    fail Refusal.before_pour(day)
  }

  @entries.push(entry)
}

// The entry has gone once, and the rest are in the order that they had.
pub spec fn is_erased(before: [Entry], after: [Entry], entry: Entry) -> Bool {
  any at in 0..before.size {
    before[at] == entry and after == before[..at] + before[at + 1..]
  }
}

// Takes back an entry that was made by mistake.
pub fn Jar.erase(edit self, entry: Entry) {
  claim succeeds == ((old @entries).has(entry) and 0 <= old @seeds() + entry.taken() <= max_seeds)
  claim if succeeds { is_erased(old @entries, @entries, entry) }
  claim if succeeds { @seeds() == old @seeds() + entry.taken() } else { identical(self, old self) }
  claim identical(self, Jar { ..old self, entries: @entries })

  position = @entries.find(entry) else fail Refusal.no_such_entry
  @check_change(entry.taken())
  _ = @entries.remove(position)
}

// A label has to agree with the jar's log, and with the day that its seed came back.
pub spec fn agrees_with(label: Label, labeled: Jar) -> Bool {
  0 <= label.first_count - labeled.entries.sum(entry => entry.taken()) <= max_seeds
    and (every entry in labeled.entries { label.harvest_year <= entry.day.year })
    and (if labeled.origin is :returned(_, day) { label.harvest_year <= day.year } else { true })
}

// Corrects a label that was wrong.
pub fn Jar.relabel(edit self, label: Label) {
  claim succeeds == agrees_with(label, old self)
  claim if fails { identical(self, old self) } else { identical(self, Jar { ..old self, label }) }

  used = @label.first_count - @seeds()
  if label.first_count < used {
    was_poured_into = @entries.any(entry => entry.use is :poured_in(_, _))
    fail if was_poured_into { Refusal.used_beyond_pours(used) } else { Refusal.already_used(used) }
  }

  @check_change(label.first_count - @label.first_count)
  if @entries.first_where(entry => entry.day.year < label.harvest_year) is some(entry) {
    fail Refusal.harvest_after_entry(entry.day)
  }

  if @origin is :returned(_, day) and day.year < label.harvest_year {
    fail Refusal.harvest_after_return(day)
  }

  @label = label
}
