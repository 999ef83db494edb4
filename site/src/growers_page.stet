// Who has seed to regrow and when it's due, and how earlier grow-outs ended.
import fields
import locale
import extra/data_table
import widgets/toasts
import ./desk
import ./rules/grow_out { Ending }
import ./rules/progress { Progress }
import ./store
import ./words

// A table's row. Its cells are drawn from the grow-out that has this number.
data Line { number: Int, grower: Text }
Line is fields.Fields

fn lines(shown: [Progress]) -> List<Line> {
  shown.map(it => Line { number: it.grow_out.number, grower: it.grow_out.grower })
}

fn drawn_column(field: Str, label: Str) -> data_table.Column {
  data_table.column(field, label, sortable: false, cell_class: "wrap", has_data: false)
}

const first_columns: List<data_table.Column> = [
  data_table.column("grower", "Grower", sortable: false, cell_class: "wrap"),
  drawn_column("variety", "Variety"),
  drawn_column("seeds", "Seeds"),
]

const open_columns = first_columns + [
  drawn_column("plants", "Plants"),
  drawn_column("due", "Due"),
  data_table.actions_column("End", width: 190),
]

const ended_columns = first_columns + [
  drawn_column("ended", "Ended"),
  drawn_column("outcome", "Outcome"),
  data_table.actions_column("Reopen", width: 110),
]

pub view GrowersPage() {
  <title>"Growers · Seed Jars"</title>
  <hgroup>
    <h1>"Growers"</h1>
    <p>"Each grow-out stays open until you record that its seed is home, or that it failed."</p>
  </hgroup>
  <OpenGrowOuts/>
  <EndedGrowOuts/>
}

view OpenGrowOuts() {
  live table = data_table.table(lines(store.growing), it => "{it.number}", open_columns)

  <section id="growing" class="stack">
    <h2>"Open"</h2>
    <data_table.Table table={@table} label="Open grow-outs" empty="No seed is out with a grower.">
      view cell(line, field) {
        it = store.grow_out(line.number) else return
        match field {
          "plants" => <span>
            "{it.plants.with_commas()}"
            if it.is_short {
              " " <span class="badge warning">"Short: needs {it.variety.crop.plants}"</span>
            }
          </span>
          "due" => <span>
            "{words.due(it.grow_out)}"
            if it.is_overdue { " " <span class="badge danger">"Overdue"</span> }
          </span>
          "actions" => <div class="row">
            <button
              class="small"
              aria-label="Returned: {words.grow_out(it)}"
              on.click={desk.open(:bring_home(line.number))}
            >
              "Returned"
            </button>
            <button
              class="small"
              aria-label="Failed: {words.grow_out(it)}"
              on.click={desk.open(:record_failure(line.number))}
            >
              "Failed"
            </button>
          </div>
          else => <FirstCell of={it} field={field}/>
        }
      }
    </data_table.Table>
    if @table.page_count > 1 { <data_table.Footer table={@table}/> }
  </section>
}

view EndedGrowOuts() {
  live table =
    data_table.table(lines(progress.ended(store.grow_outs)), it => "{it.number}", ended_columns)

  action reopen(number: Int) {
    skip if running

    store.reopen(number) catch refusal { return toasts.show(desk.explain(refusal), kind: :error) }
    toasts.show("The grow-out is open again.")

    // The rows have moved, so the second half of a double click could reopen another.
    await sleep(500ms)
  }

  <section id="ended" class="stack">
    <h2>"Ended"</h2>
    <data_table.Table table={@table} label="Ended grow-outs" empty="No grow-out has ended yet.">
      view cell(line, field) {
        it = store.grow_out(line.number) else return
        ending = it.grow_out.ending else return
        match field {
          "ended" => "{locale.date(ending.day())}"
          "outcome" => <Outcome of={ending}/>
          "actions" => <button
            class="small ghost"
            aria-label="Reopen: {words.grow_out(it)}"
            on.click={reopen(line.number)}
          >
            "Reopen"
          </button>
          else => <FirstCell of={it} field={field}/>
        }
      }
    </data_table.Table>
    if @table.page_count > 1 { <data_table.Footer table={@table}/> }
  </section>
}

view FirstCell(of: Progress, field: Str) {
  match field {
    "variety" => <a href="#jar-{of.main_jar}">{words.variety(of.variety)}</a>
    "seeds" => <span>
      for i, portion in of.portions {
        if i > 0 { ", " }
        "{portion.seeds.with_commas()} from " <a href="#jar-{portion.jar}">"jar {portion.jar}"</a>
      }
    </span>
    else => "{of.grow_out.grower}"
  }
}

view Outcome(of: Ending) {
  <span>
    match of {
      :returned(number, _) => if store.library.jar(number) is none {
        "Returned as jar {number}, which has been removed"
      } else {
        "Returned as " <a href="#jar-{number}">"jar {number}"</a>
      }
      :failed(_, reason) => if reason.is_empty() { "Failed" } else { "Failed: {reason}" }
    }
  </span>
}
