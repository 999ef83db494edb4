// How a variety's name is spelled, and which names returned seed can take.
part of library

// No variety is split in two by how its name was typed.
internal spec fn has_one_spelling(jars: [Jar]) -> Bool {
  every a in jars {
    every b in jars {
      a.label.variety == b.label.variety or not is_namesake(a.label.variety, b.label.variety)
    }
  }
}

spec fn is_namesake(a: Variety, b: Variety) -> Bool {
  a.crop == b.crop and crops.name_key(a.name) == crops.name_key(b.name)
}

fn reads_as(variety: Variety, shelved: Jar) -> Bool {
  known = shelved.label.variety
  known.crop == variety.crop and crops.name_key(known.name) == crops.name_key(variety.name)
}

// Jars share a reserve only if their varieties are equal, so a name that reads the same as one on
// the shelf takes that one's spelling.
fn respelled(variety: Variety, jars: [Jar]) -> Variety {
  claim is_namesake(result, variety)
  claim if any shelved in jars { is_namesake(shelved.label.variety, variety) } {
    any shelved in jars { shelved.label.variety == result }
  } else {
    result == variety
  }

  for shelved in jars {
    if reads_as(variety, shelved) { return shelved.label.variety }
  }

  variety
}

// The label is the one that was written, though its name may have the shelf's spelling.
spec fn is_as_written(kept: Label, written: Label) -> Bool {
  kept == Label { ..written, variety: kept.variety } and is_namesake(kept.variety, written.variety)
}

// While its parent is on the shelf, returned seed keeps its variety, takes its parent's, or takes
// one that no other jar has, since it may have crossed.
spec fn fits_parent(corrected: Jar, variety: Variety, jars: [Jar]) -> Bool {
  every parent in jars {
    not corrected.is_grown_from(parent)
      or is_namesake(variety, corrected.label.variety)
      or is_namesake(variety, parent.label.variety)
      or every other in jars {
        other.number == corrected.number or not is_namesake(variety, other.label.variety)
      }
  }
}

fn check_parent(corrected: Jar, variety: Variety, jars: [Jar]) {
  claim succeeds == fits_parent(corrected, variety, jars)

  is_taken = jars.any(other => other.number != corrected.number and reads_as(variety, other))
  if reads_as(variety, corrected) or not is_taken { return }
  for parent in jars {
    if corrected.is_grown_from(parent) and not reads_as(variety, parent) {
      fail Refusal.unlike_parent(parent.number, parent.label.variety)
    }
  }
}
