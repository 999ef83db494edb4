// A pour tips all of one jar's seed into another. It's stored as a line in each jar's log, and each
// line says all of it, so either jar can be removed without changing the other.
import time { Date }
import ./jar { Entry, Jar, Refusal, Seeds }

pub data Pour { from: Int, into: Int, seeds: Seeds, day: Date }

pub fn Pour.line_out(self) -> Entry { Entry { day: @day, use: :poured_out(@seeds, @into) } }

pub fn Pour.line_in(self) -> Entry { Entry { day: @day, use: :poured_in(@seeds, @from) } }

// The pour that a line in the numbered jar's log is half of.
pub fn of_line(number: Int, line: Entry) -> Pour? {
  claim (result is not none) == line.is_pour()
  claim if result is some(it) {
    (it.from == number and it.line_out() == line) or (it.into == number and it.line_in() == line)
  }

  match line.use {
    :poured_out(seeds, into) => Pour { from: number, into, seeds, day: line.day }
    :poured_in(seeds, from) => Pour { from, into: number, seeds, day: line.day }
    else => none
  }
}

// Whether the one jar's seed may be mixed with the other's.
pub spec fn may_mix(from: Jar, into: Jar) -> Bool {
  from.number != into.number and from.label.variety == into.label.variety
}

pub fn check_mix(from: Jar, into: Jar) {
  claim succeeds == may_mix(from, into)

  if from.number == into.number { fail Refusal.same_jar }
  if from.label.variety != into.label.variety { fail Refusal.different_varieties }
}
