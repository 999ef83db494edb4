import json { Json }
import ./jar { Entry, Label, Origin }
import ./library { Library }

data OlderJar { number: Int, label: Label, origin: Origin, entries: List<Entry> }
data Older { jars: List<OlderJar>, next_number: Int }
Older is Json

// The jars, numbered in order, as they'd have been saved before there were grow-outs.
fn older_text(jars: [Jar]) -> Text {
  unmarked = List.filled_by(jars.size, i => {
    entries = jars[i].entries.map(entry => Entry { ..entry, grow_out: none })
    OlderJar { number: i + 1, label: jars[i].label, origin: jars[i].origin, entries }
  })

  json.encode(Older { jars: unmarked, next_number: jars.size + 1 })
}

test "any older library opens with the records that it had, however odd its dates" (
  jars: List<Jar>,
) {
  text = older_text(jars)
  library = json.decode<Library>(text)
  expect older_text(library.jars) == text
  expect json.decode<Library>(json.encode(library)) == library
}
