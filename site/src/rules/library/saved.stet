// How a library is written, in the browser and in backups, and what's checked as one is read.
part of library

// A library as it's saved. One from before there were grow-outs has only the first two fields.
pub data Written {
  jars: List<Jar>,
  next_number: Int,
  grow_outs: List<GrowOut>? = none,
  next_grow_out: Int? = none,
}

pub Library is Json

pub Library is StandIn {
  fn stand_in(self) -> Written {
    Written {
      jars: @jars,
      next_number: @next_number,
      grow_outs: @grow_outs,
      next_grow_out: @next_grow_out,
    }
  }

  fn from_stand_in(take written: Written) -> Library? {
    var jars = take written.jars
    next_number = written.next_number
    grow_outs = take written.grow_outs else older.replay(edit jars)
    next_grow_out = written.next_grow_out else (grow_outs.size + 1)
    is_sound = are_numbered(jars.map(shelved => shelved.number), next_number)
      and are_numbered(grow_outs.map(it => it.number), next_grow_out)
      and jars.all(shelved => shelved.entries.all(entry => is_placed(entry, grow_outs)))
      and grow_outs.all(it => it.has_seed_in(jars) and has_own_return(it, grow_outs, next_number))

    if is_sound { Library { jars, next_number, grow_outs, next_grow_out } } else { none }
  }
}

fn are_numbered(numbers: [Int], next: Int) -> Bool {
  for i in 1..numbers.size {
    if numbers[i - 1] >= numbers[i] { return false }
  }

  numbers.all(number => number < next)
}

fn is_placed(entry: Entry, grow_outs: [GrowOut]) -> Bool {
  not entry.is_sending() or grow_outs.any(it => entry.grow_out == it.number)
}

fn has_own_return(ended: GrowOut, grow_outs: [GrowOut], next_number: Int) -> Bool {
  number = ended.returned_jar() else return true
  number < next_number
    and grow_outs.all(it => it.returned_jar() != number or it.number == ended.number)
}
