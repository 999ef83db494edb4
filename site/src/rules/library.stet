// All the jars of a seed library, and its grow-outs. This is what's saved. The claims here hold
// through every change, and the changes themselves are in the parts.
import json { Json }
import time { Date }
import ./crops { Variety }
import ./grow_out { Ending, GrowOut }
import ./jar { Entry, HarvestYear, Jar, Label, Origin, Outcome, Seeds, Towel }
import ./older
import ./plan
import ./pour { Pour }
import ./refusals { Refusal }
import ./seasons

// The changes that a volunteer can make.
part library/jars
part library/entries
part library/grow_outs
part library/pours

// What a library is checked against.
part library/names
part library/years
part library/saved

pub type Library {
  pub readonly jars: List<Jar>,
  pub readonly next_number: Int,
  pub readonly grow_outs: List<GrowOut>,
  pub readonly next_grow_out: Int,
}
  // Numbers go up in the order that jars were shelved, and are never used twice.
  claim every i in 1..@jars.size { @jars[i - 1].number < @jars[i].number }
  claim every shelved in @jars { shelved.number < @next_number }
  claim every method { @next_number >= old @next_number }
  // Grow-outs are numbered in the same way.
  claim every i, later in @grow_outs {
    every earlier in @grow_outs[..i] { earlier.number < later.number }
  }
  claim every it in @grow_outs { it.number < @next_grow_out }
  claim every method { @next_grow_out >= old @next_grow_out }
  // Every sending is in exactly one grow-out, and every grow-out has a sending.
  claim every shelved in @jars {
    every entry in shelved.entries {
      not entry.is_sending() or any it in @grow_outs { entry.grow_out == it.number }
    }
  }
  claim every it in @grow_outs { it.has_seed_in(@jars) }
  // A returned jar ends one at most.
  claim every a in @grow_outs {
    every b in @grow_outs {
      a.returned_jar() is none or a.returned_jar() != b.returned_jar() or a.number == b.number
    }
  }
  claim every it in @grow_outs {
    if it.returned_jar() is some(number) { number < @next_number }
  }
  // Nothing ends or reopens a grow-out but the changes that a volunteer makes for just that.
  claim every method except [bring_home, record_failure, reopen] {
    every it in @grow_outs {
      (old @grow_outs).has(it) or (it.is_open() and it.number >= old @next_grow_out)
    }
  }
  // This is claimed of each change and not of every library, since one that was saved with a wrong
  // year has to open before it can be corrected. `shelve` is private, so its callers prove it.
  claim every method except [shelve] {
    if has_possible_dates(old @jars) { has_possible_dates(@jars) }
  }
  claim every method except [shelve] {
    if has_one_spelling(old @jars) { has_one_spelling(@jars) }
  }
  claim every method {
    if has_possible_harvests(old @grow_outs, old @jars) { has_possible_harvests(@grow_outs, @jars) }
  }

pub fn Library.new() -> Library {
  claim result.jars.is_empty()

  Library { jars: [], next_number: 1, grow_outs: [], next_grow_out: 1 }
}

pub fn Library.jar(self, number: Int) -> Jar? {
  @jars.first_where(shelved => shelved.number == number)
}

fn Library.position(self, number: Int) -> Size {
  claim if succeeds {
    every i, shelved in @jars { (shelved.number == number) == (i == result) }
  }

  @jars.find_where(shelved => shelved.number == number) else fail Refusal.no_such_jar
}

// The two differ in nothing but their logs.
spec fn is_same_jar(a: Jar, b: Jar) -> Bool {
  a.number == b.number and a.label == b.label and a.origin == b.origin
}
