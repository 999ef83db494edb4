// What can be lent today, and how full to make each packet.
import fields
import extra/data_table
import ./desk
import ./rules/crops { Crop }
import ./store

data Offer {
  number: Int,
  name: Text,
  crop: Crop,
  rate: Int,
  packet_size: Int,
  packets: Int,
  seeds: Int,
  held: Int,
}

Offer is fields.Fields

live offers = store.jar_plans.filter(it => it.share.packets > 0).map(it => {
  (jar, share) = (it.forecast.jar, it.share)
  Offer {
    number: jar.number,
    name: jar.label.variety.name,
    crop: jar.label.variety.crop,
    rate: share.stock.likely,
    packet_size: share.packet_size,
    packets: share.packets,
    seeds: share.stock.seeds,
    held: share.held,
  }
})

const columns = [
  data_table.column("name", "Jar", also_shows: ["crop", "number"]),
  data_table.column("rate", "Sprouting", searchable: false),
  data_table.column("packet_size", "Seeds a packet", searchable: false),
  data_table.column("packets", "Packets to spare", searchable: false),
  data_table.column("held", "Held in reserve", searchable: false),
  data_table.actions_column("Lend", width: 96),
]

pub view LendingPage() {
  live table = data_table.table(@offers, it => "{it.number}", columns, default_sort: "name")

  <title>"Lending · Seed Jars"</title>
  <header>
    <hgroup>
      <h1>"{@offers.sum(it => it.packets).with_noun("packet", "packets")} to lend"</h1>
      <p>
        "Weaker seed gets a fuller packet. You could lend all of these, and no reserve would be touched."
      </p>
    </hgroup>
    <div class="row"><data_table.Search table={@table} label="Find a variety"/></div>
  </header>
  <data_table.Table
    id="offers"
    table={@table}
    label="Packets to lend"
    empty="No jar has a packet to spare."
  >
    view cell(it, field) {
      match field {
        "name" => {
          <a href="#jar-{it.number}">{it.name}</a> <small class="muted">
            " {it.crop.label} · jar {it.number}"
          </small>
        }
        "rate" => "{it.rate}%"
        "packets" => <strong>"{it.packets.with_commas()}"</strong>
        "held" => "{it.held.with_commas()} of {it.seeds.with_commas()}"
        "actions" => <button
          class="small"
          aria-label="Lend from jar {it.number}"
          on.click={desk.open_on(it.number, :lend)}
        >
          "Lend"
        </button>
        else => "{@table.cell_text(it, field)}"
      }
    }
  </data_table.Table>
  if @table.page_count > 1 { <data_table.Footer table={@table}/> }
}
