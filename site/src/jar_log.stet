// A jar's log, with the count that each entry left.
import fields
import icons { Icon }
import locale
import time { Date }
import extra/data_table
import widgets/toasts
import ./desk
import ./rules/jar { Entry, Jar, Use }
import ./store
import ./words

// `position` is the entry's place in the jar's log. The line for the first count has none.
data Line { position: Int?, day: Date?, what: Text, change: Int, left: Int }
Line is fields.Fields

const columns = [
  data_table.column("what", "Entry", sortable: false, cell_class: "wrap"),
  data_table.column("day", "Date", sortable: false),
  data_table.column("change", "Seeds", sortable: false),
  data_table.column("left", "Left", sortable: false),
  data_table.actions_column("Erase"),
]

pub view JarLog(of: Jar) {
  live table = data_table.table(lines(of), line => "{line.position else -1}", columns)

  action erase(entry: Entry) {
    skip if running

    store.erase(of.number, entry) catch refusal {
      return toasts.show(desk.explain(refusal), kind: :error)
    }

    back_to = if entry.use is :poured_in(_, from) { " jar {from}" } else { "" }
    toasts.show("Erased, and {words.seeds(entry.seeds())} counted back in{back_to}.")

    // The next row has moved under the pointer, so the second half of a double click would erase
    // it.
    await sleep(500ms)
  }

  <section id="log" class="stack">
    <h2>"Log"</h2>
    <data_table.Table table={@table} label="Log">
      view cell(line, field) {
        match field {
          "change" => "{if line.change > 0 { "+" } else { "" }}{written(line.change)}"
          "day" => if line.day is some(day) { "{locale.date(day)}" }
          "left" => "{written(line.left)}"
          "what" => "{line.what}"
          else => if line.position is some(position) and of.entries.get(position) is some(entry) {
            <button
              class="ghost icon small"
              aria-label="Erase"
              data-tip="Erase this entry"
              on.click={erase(entry)}
            >
              <Icon name={icons.eraser}/>
            </button>
          }
        }
      }
    </data_table.Table>
    if @table.page_count > 1 { <data_table.Footer table={@table}/> }
  </section>
}

// An earlier line can leave fewer than none, if it used seed that a later pour made good.
fn written(seeds: Int) -> Text {
  if seeds < 0 { "−{(-seeds).with_commas()}" } else { seeds.with_commas() }
}

// The newest line comes first.
fn lines(of: Jar) -> List<Line> {
  var left: Int = of.label.first_count
  var found: List<Line> = [
    match of.origin {
      :donated => Line { position: none, day: none, what: "Shelved", change: left, left }
      :returned(parent, _) => Line {
        position: none,
        day: none,
        what: "Returned from jar {parent}'s seed",
        change: left,
        left,
      }
    },
  ]

  for position in List.filled_by(of.entries.size, i => i).sorted_by(i => of.entries[i].day) {
    entry = of.entries[position]
    left -= entry.taken()
    found.push(Line {
      position,
      day: entry.day,
      what: describe(entry.use),
      change: -entry.taken(),
      left,
    })
  }

  found.reversed()
}

fn describe(use: Use) -> Text {
  match use {
    :tested(towel) => match towel.outcome {
      :waiting => "Test: on the towel"
      :spoiled => "Test: the towel spoiled"
      :sprouted(count) => "Test: {count} of {towel.sown} sprouted"
    }
    :lent(packets, size, borrower) => "Lent {words.packets(packets, size)}{words.to(borrower)}"
    :sent_to_regrow(_, grower) => "Sent{words.to(grower)} to regrow"
    :discarded(_) => "Thrown away"
    :poured_out(_, into) => "Poured into jar {into}"
    :poured_in(_, from) => "Poured in from jar {from}"
  }
}
