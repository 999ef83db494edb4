// All the jars of a seed library, and its grow-outs. This is what's saved.
import json { Json }
import time { Date }
import ./crops { Variety }
import ./grow_out { GrowOut }
import ./jar { Entry, HarvestYear, Jar, Label, Origin, Outcome, Refusal, Seeds, Towel }
import ./older
import ./seasons

pub type Library {
  pub readonly jars: List<Jar>,
  pub readonly next_number: Int,
  pub readonly grow_outs: List<GrowOut>,
  pub readonly next_grow_out: Int,
}
  // Numbers go up in the order that jars were shelved, and are never used twice.
  claim every i in 1..@jars.size { @jars[i - 1].number < @jars[i].number }
  claim every shelved in @jars { shelved.number < @next_number }
  claim every method { @next_number >= old @next_number }
  // Grow-outs are numbered in the same way.
  claim every i in 1..@grow_outs.size { @grow_outs[i - 1].number < @grow_outs[i].number }
  claim every it in @grow_outs { it.number < @next_grow_out }
  claim every method { @next_grow_out >= old @next_grow_out }
  // Every sending is in exactly one grow-out, and every grow-out has a sending.
  claim every shelved in @jars {
    every entry in shelved.entries {
      not entry.is_sending() or any it in @grow_outs { entry.grow_out == it.number }
    }
  }
  claim every it in @grow_outs { it.has_seed_in(@jars) }
  // This is claimed of each change and not of every library, since one that was saved with a wrong
  // year has to open before it can be corrected. `shelve` is private, so its callers prove it.
  claim every method except [shelve] {
    if has_possible_dates(old @jars) { has_possible_dates(@jars) }
  }
  claim every method except [shelve] {
    if has_one_spelling(old @jars) { has_one_spelling(@jars) }
  }

// A library as it's saved. One from before there were grow-outs has only the first two fields.
pub data Written {
  jars: List<Jar>,
  next_number: Int,
  grow_outs: List<GrowOut>? = none,
  next_grow_out: Int? = none,
}

pub Library is Json

pub Library is StandIn {
  fn stand_in(self) -> Written {
    Written {
      jars: @jars,
      next_number: @next_number,
      grow_outs: @grow_outs,
      next_grow_out: @next_grow_out,
    }
  }

  fn from_stand_in(take written: Written) -> Library? {
    var jars = take written.jars
    next_number = written.next_number
    grow_outs = take written.grow_outs else older.replay(edit jars)
    next_grow_out = written.next_grow_out else (grow_outs.size + 1)
    is_sound = are_numbered(jars.map(shelved => shelved.number), next_number)
      and are_numbered(grow_outs.map(it => it.number), next_grow_out)
      and jars.all(shelved => shelved.entries.all(entry => is_placed(entry, grow_outs)))
      and grow_outs.all(it => it.has_seed_in(jars))

    if is_sound { Library { jars, next_number, grow_outs, next_grow_out } } else { none }
  }
}

fn are_numbered(numbers: [Int], next: Int) -> Bool {
  for i in 1..numbers.size {
    if numbers[i - 1] >= numbers[i] { return false }
  }

  numbers.all(number => number < next)
}

fn is_placed(entry: Entry, grow_outs: [GrowOut]) -> Bool {
  not entry.is_sending() or grow_outs.any(it => entry.grow_out == it.number)
}

// No seed was used or came back before its harvest, and none is older than the seed that it was
// grown from, whose jar was shelved first.
spec fn has_possible_dates(jars: [Jar]) -> Bool {
  every shelved in jars {
    year = shelved.label.harvest_year
    (every entry in shelved.entries { year <= entry.day.year })
      and if shelved.origin is :returned(parent, day) {
        year <= day.year
          and parent < shelved.number
          and every source in jars { source.number != parent or source.label.harvest_year <= year }
      } else {
        true
      }
  }
}

// No variety is split in two by how its name was typed.
spec fn has_one_spelling(jars: [Jar]) -> Bool {
  every a in jars {
    every b in jars {
      a.label.variety == b.label.variety or not is_namesake(a.label.variety, b.label.variety)
    }
  }
}

pub fn Library.new() -> Library {
  claim result.jars.is_empty()

  Library { jars: [], next_number: 1, grow_outs: [], next_grow_out: 1 }
}

pub fn Library.jar(self, number: Int) -> Jar? {
  @jars.first_where(shelved => shelved.number == number)
}

fn Library.position(self, number: Int) -> Size {
  claim if succeeds {
    every i, shelved in @jars { (shelved.number == number) == (i == result) }
  }

  @jars.find_where(shelved => shelved.number == number) else fail Refusal.no_such_jar
}

// Jars share a reserve only if their varieties are equal, so a name that reads the same as one on
// the shelf takes that one's spelling.
fn respelled(variety: Variety, jars: [Jar]) -> Variety {
  claim is_namesake(result, variety)
  claim if any shelved in jars { is_namesake(shelved.label.variety, variety) } {
    any shelved in jars { shelved.label.variety == result }
  } else {
    result == variety
  }

  for shelved in jars {
    if reads_as(variety, shelved) { return shelved.label.variety }
  }

  variety
}

fn reads_as(variety: Variety, shelved: Jar) -> Bool {
  known = shelved.label.variety
  known.crop == variety.crop and crops.name_key(known.name) == crops.name_key(variety.name)
}

// The label is the one that was written, though its name may have the shelf's spelling.
spec fn is_as_written(kept: Label, written: Label) -> Bool {
  kept == Label { ..written, variety: kept.variety } and is_namesake(kept.variety, written.variety)
}

spec fn is_namesake(a: Variety, b: Variety) -> Bool {
  a.crop == b.crop and crops.name_key(a.name) == crops.name_key(b.name)
}

fn Library.shelve(edit self, label: Label, origin: Origin, today: Date) -> Int {
  if label.harvest_year > today.year { fail Refusal.in_the_future }
  number = @next_number
  @jars.push(Jar(number, label, origin))
  @next_number += 1
  number
}

// Shelves seed that was given or bought, and returns its jar's number.
pub fn Library.add(edit self, label: Label, today: Date) -> Int {
  claim succeeds == (label.harvest_year <= today.year)
  claim if fails { identical(self, old self) }
  claim if succeeds { identical(@jars[..@jars.size - 1], old @jars[..]) }
  claim if succeeds {
    fresh = @jars[@jars.size - 1]
    fresh.number == result
      and fresh.entries.is_empty()
      and fresh.origin == :donated
      and is_as_written(fresh.label, label)
  }

  @shelve(Label { ..label, variety: respelled(label.variety, @jars) }, :donated, today)
}

// Seed that a gardener has grown from one of the library's jars.
pub data Harvest { parent: Int, year: HarvestYear, seeds: Seeds, grower: Text }

// Shelves returned seed, and returns its jar's number.
pub fn Library.take_back(edit self, harvest: Harvest, today: Date) -> Int {
  claim succeeds == any source in old @jars {
    source.number == harvest.parent and source.label.harvest_year <= harvest.year <= today.year
  }

  claim if fails { identical(self, old self) }

  // Every jar that was there stays just as it was, including the one that the seed came from.
  claim if succeeds { identical(@jars[..@jars.size - 1], old @jars[..]) }

  // The seed starts a history of its own, in a jar that's numbered after all the others.
  claim if succeeds {
    fresh = @jars[@jars.size - 1]
    fresh.number == result
      and fresh.entries.is_empty()
      and fresh.seeds() == harvest.seeds
      and fresh.label.harvest_year == harvest.year
      and fresh.label.grower == harvest.grower
      and fresh.origin == :returned(harvest.parent, today)
  }

  // It's of its parent's variety, and so can fill no other's reserve.
  claim every source in old @jars {
    if succeeds and source.number == harvest.parent {
      @jars[@jars.size - 1].label.variety == source.label.variety
    }
  }

  parent = @jars[@position(harvest.parent)].label
  if harvest.year < parent.harvest_year { fail Refusal.older_than_parent(parent.harvest_year) }
  label = Label {
    variety: parent.variety,
    harvest_year: harvest.year,
    first_count: harvest.seeds,
    grower: harvest.grower,
  }

  @shelve(label, :returned(harvest.parent, today), today)
}

// The two differ in nothing but their logs.
spec fn is_same_jar(a: Jar, b: Jar) -> Bool {
  a.number == b.number and a.label == b.label and a.origin == b.origin
}

// Logs anything but a sending, which needs a grow-out.
pub fn Library.log(edit self, number: Int, entry: Entry, today: Date) {
  require not entry.is_sending()
  claim succeeds == any named in old @jars {
    named.number == number
      and entry.seeds() <= named.seeds()
      and entry.day <= today
      and entry.day.year >= named.label.harvest_year
  }

  claim if fails { identical(self, old self) }
  claim @jars.size == old @jars.size

  // The seeds come out of the jar that was named, and no other jar changes.
  claim every i, before in old @jars {
    if succeeds and before.number == number {
      @jars[i].seeds() == before.seeds() - entry.seeds()
        and @jars[i].entries == before.entries + [entry]
        and is_same_jar(@jars[i], before)
    } else {
      identical(@jars[i], before)
    }
  }

  @jars[@position(number)].log(entry, today)
}

// Seed that goes from the numbered jar to a grower.
pub data Sending { jar: Int, seeds: Seeds, grower: Text, day: Date, takes_two_years: Bool }

// The grow-out that more seed would join, which is the newest that can take it.
pub fn Library.to_join(self, grower: Str, variety: Variety, day: Date) -> GrowOut? {
  @grow_outs.last_where(it => it.takes(grower, variety, day, @jars))
}

// Logs a sending, and returns the number of the grow-out that it starts or joins.
pub fn Library.send(edit self, sending: Sending, today: Date) -> Int {
  claim succeeds == any named in old @jars {
    named.number == sending.jar
      and sending.seeds <= named.seeds()
      and sending.day <= today
      and sending.day.year >= named.label.harvest_year
  }

  claim if fails { identical(self, old self) }
  claim @jars.size == old @jars.size

  // The seeds come out of the jar that was named, and no other jar changes.
  claim every i, before in old @jars {
    if succeeds and before.number == sending.jar {
      use = jar.Use.sent_to_regrow(sending.seeds, sending.grower)
      @jars[i].seeds() == before.seeds() - sending.seeds
        and @jars[i].entries == before.entries + [Entry { day: sending.day, use, grow_out: result }]
        and is_same_jar(@jars[i], before)
    } else {
      identical(@jars[i], before)
    }
  }

  // They join the newest grow-out that can take them, which stays as it was, or else start one.
  claim every named in old @jars {
    if succeeds and named.number == sending.jar {
      fitting = (old @grow_outs).filter(it => {
        it.takes(sending.grower, named.label.variety, sending.day, old @jars)
      })

      if fitting.is_empty() {
        @grow_outs == old @grow_outs + [started_by(sending, result)]
      } else {
        @grow_outs == old @grow_outs
          and (any it in fitting { it.number == result })
          and every it in fitting { it.number <= result }
      }
    }
  }

  Sending { seeds, grower, day, .. } = sending
  position = @position(sending.jar)
  joined = @to_join(grower, @jars[position].label.variety, day)
  number = joined?.number else @next_grow_out
  @jars[position].log(Entry { day, use: :sent_to_regrow(seeds, grower), grow_out: number }, today)
  if joined is none {
    season = seasons.season_of(day)
    @grow_outs.push(GrowOut { number, grower, season, takes_two_years: sending.takes_two_years })
    @next_grow_out += 1
  }

  number
}

spec fn started_by(sending: Sending, number: Int) -> GrowOut {
  GrowOut {
    number,
    grower: sending.grower,
    season: seasons.season_of(sending.day),
    takes_two_years: sending.takes_two_years,
    ending: none,
  }
}

pub fn Library.settle(edit self, number: Int, day: Date, towel: Towel, outcome: Outcome) {
  require jar.fits(outcome, towel.sown)
  claim succeeds == any named in old @jars {
    named.number == number and named.entries.has(Entry { day, use: :tested(towel) })
  }

  claim if fails { identical(self, old self) }
  claim @jars.size == old @jars.size
  claim every i, before in old @jars { @jars[i].seeds() == before.seeds() }

  // The count goes on that towel in the jar that was named, and nothing else changes.
  claim every i, before in old @jars {
    after = @jars[i]
    if succeeds and before.number == number {
      jar.is_settled(before.entries, after.entries, day, towel, outcome)
        and is_same_jar(after, before)
    } else {
      identical(after, before)
    }
  }

  @jars[@position(number)].settle(day, towel, outcome)
}

pub fn Library.erase(edit self, number: Int, entry: Entry) {
  claim succeeds == any named in old @jars { named.number == number and named.entries.has(entry) }
  claim if fails { identical(self, old self) }
  claim @jars.size == old @jars.size

  // The seeds go back in the jar that was named, and no other jar changes.
  claim every i, before in old @jars {
    after = @jars[i]
    if succeeds and before.number == number {
      after.seeds() == before.seeds() + entry.seeds()
        and jar.is_erased(before.entries, after.entries, entry)
        and is_same_jar(after, before)
    } else {
      identical(after, before)
    }
  }

  // A grow-out goes with its last sending, and the rest stay as they were.
  claim @grow_outs == (old @grow_outs).filter(it => it.has_seed_in(@jars))

  @jars[@position(number)].erase(entry)
  @grow_outs.retain(it => it.has_seed_in(@jars))
}

pub fn Library.relabel(edit self, number: Int, label: Label, today: Date) {
  claim succeeds == any named in old @jars {
    named.number == number
      and label.harvest_year <= today.year
      and jar.agrees_with(label, named)
      and fits_generations(named, label.harvest_year, old @jars)
      and fits_parent(named, label.variety, old @jars)
  }

  claim if fails { identical(self, old self) }
  claim @jars.size == old @jars.size

  // Returned seed never moves in with the jars of a variety that it wasn't grown from.
  claim every i, before in old @jars {
    variety = @jars[i].label.variety
    is_namesake(variety, before.label.variety) or every parent in old @jars {
      not before.is_grown_from(parent)
        or is_namesake(variety, parent.label.variety)
        or every other in old @jars { other.label.variety != variety }
    }
  }

  // The jar that was named keeps its history, and no other jar changes.
  claim every i, before in old @jars {
    after = @jars[i]
    if succeeds and before.number == number {
      is_as_written(after.label, label)
        and after.number == number
        and after.origin == before.origin
        and after.entries == before.entries
    } else {
      identical(after, before)
    }
  }

  if label.harvest_year > today.year { fail Refusal.in_the_future }
  position = @position(number)
  check_generations(@jars[position], label.harvest_year, @jars)
  check_parent(@jars[position], label.variety, @jars)
  variety = respelled(label.variety, @jars.filter(shelved => shelved.number != number))
  @jars[position].relabel(Label { ..label, variety })
}

// Seed can't be older than the seed that it was grown from, whichever of the two is corrected.
spec fn fits_generations(corrected: Jar, year: Int, jars: [Jar]) -> Bool {
  every other in jars {
    (not corrected.is_grown_from(other) or other.label.harvest_year <= year)
      and (not other.is_grown_from(corrected) or year <= other.label.harvest_year)
  }
}

fn check_generations(corrected: Jar, year: HarvestYear, jars: [Jar]) {
  claim succeeds == fits_generations(corrected, year, jars)

  for other in jars {
    other_year = other.label.harvest_year
    if corrected.is_grown_from(other) and year < other_year {
      fail Refusal.older_than_parent(other_year)
    }

    if other.is_grown_from(corrected) and year > other_year {
      fail Refusal.newer_than_child(other.number, other_year)
    }
  }
}

// While its parent is on the shelf, returned seed keeps its variety, takes its parent's, or takes
// one that no other jar has, since it may have crossed.
spec fn fits_parent(corrected: Jar, variety: Variety, jars: [Jar]) -> Bool {
  every parent in jars {
    not corrected.is_grown_from(parent)
      or is_namesake(variety, corrected.label.variety)
      or is_namesake(variety, parent.label.variety)
      or every other in jars {
        other.number == corrected.number or not is_namesake(variety, other.label.variety)
      }
  }
}

fn check_parent(corrected: Jar, variety: Variety, jars: [Jar]) {
  claim succeeds == fits_parent(corrected, variety, jars)

  is_taken = jars.any(other => other.number != corrected.number and reads_as(variety, other))
  if reads_as(variety, corrected) or not is_taken { return }
  for parent in jars {
    if corrected.is_grown_from(parent) and not reads_as(variety, parent) {
      fail Refusal.unlike_parent(parent.number, parent.label.variety)
    }
  }
}

// The jars whose harvest years can't all be right. They come from a backup that was edited, an
// earlier version of the page, or a clock that was wrong.
pub fn Library.misdated(self, today: Date) -> List<Int> {
  claim every shelved in @jars {
    result.has(shelved.number)
      == not (shelved.label.harvest_year <= today.year
        and jar.agrees_with(shelved.label, shelved)
        and fits_generations(shelved, shelved.label.harvest_year, @jars))
  }

  @jars.filter(shelved => not is_well_dated(shelved, @jars, today)).map(shelved => shelved.number)
}

// A year is possible if a correction would accept it.
fn is_well_dated(shelved: Jar, jars: [Jar], today: Date) -> Bool {
  var trial = copy shelved
  trial.relabel(shelved.label) catch _ { return false }
  check_generations(shelved, shelved.label.harvest_year, jars) catch _ { return false }
  shelved.label.harvest_year <= today.year
}

pub fn Library.remove(edit self, number: Int) {
  claim succeeds == any named in old @jars { named.number == number }
  claim if fails { identical(self, old self) }

  // Every other jar stays as it was, even one that was grown from this one.
  claim identical(@jars, (old @jars).filter(shelved => shelved.number != number))

  // A grow-out goes with its last sending, and the rest stay as they were.
  claim @grow_outs == (old @grow_outs).filter(it => it.has_seed_in(@jars))

  _ = @jars.remove(@position(number))
  @grow_outs.retain(it => it.has_seed_in(@jars))
}
