// How the figures are worked out, and what's assumed of each crop.
import fields
import extra/data_table
import ./rules/crops { Crop }
import ./rules/reserve { least_rate_to_lend, least_seeds_to_risk, least_strong_rate, smallest_test }
import ./rules/retest { largest_drop, widest_range }

data Assumed { crop: Text, years: F64, plants: Int, packet: Int, days: Int }
Assumed is fields.Fields

const assumed = Crop.all.map(it => {
  Assumed { crop: it.label, years: it.years, plants: it.plants, packet: it.packet, days: it.days }
})

const columns = [
  data_table.column("crop", "Crop"),
  data_table.column("years", "Years to half"),
  data_table.column("plants", "Plants to regrow"),
  data_table.column("packet", "Seedlings a packet"),
  data_table.column("days", "Days on the towel"),
]

pub view AboutPage() {
  live table = data_table.table(assumed, it => it.crop, columns, data_table.Query { page_size: 50 })

  <title>"How it works · Seed Jars"</title>
  <hgroup>
    <h1>"How it works"</h1><p>"Where each figure comes from, and how far to trust it."</p>
  </hgroup>
  <div class="cards">
    <Topic title="The curve">
      "Seed holds up for a while, and then fades along an S-shaped curve. A jar's curve begins as a rule of thumb for its crop, is corrected by your other jars of that crop, and follows its own tests as they add up. If its latest tests are far worse than age can explain, the earlier ones are left out. The true rate should be in the shaded range four times in five."
    </Topic>
    <Topic title="The reserve">
      "Each variety holds back enough for two sowings, at the low end of the range, as the seed will be next season. That comes from its best jars, though an uncounted jar frees no other. Only what's left is offered for packets and retests, and a packet gets more seeds as they weaken, until it's below {least_rate_to_lend}%."
    </Topic>
    <Topic title="Uncounted seed">
      "A jar with no counted towel could be dead, and a towel that's waiting or spoiled isn't a count. So each jar's reserve, tests and packets are worked out as if its variety's other uncounted jars weren't on the shelf. The list to regrow, how long a variety can wait, and a grower's seed go by all of its jars."
    </Topic>
    <Topic title="The list to regrow">
      "A variety is listed when it can't wait for next season, because by then its jars that sprout at {least_strong_rate}% or better won't fill its reserve. None of it is offered for lending meanwhile, and its card suggests any first test that's due. Seed counts as harvested on September 1 and sown on May 1, so the list turns over each September."
    </Topic>
    <Topic title="Tests">
      "An uncounted jar is due at once, however low its estimate. If it can't spare {smallest_test} seeds, that test takes {smallest_test} and may use the reserve, provided that the jar has {least_seeds_to_risk}. No later test does. After a count it waits at least a year, and until its range is {widest_range} points wide or it should have dropped {largest_drop} points. A jar that's surely below {least_strong_rate}% isn't tested again. Every seed that's sown comes off the count, even if the towel spoils."
    </Topic>
    <Topic title="Grow-outs">
      "Sending seed starts one, which is due by December 31 of its season's year, or a year later if it seeds in its second. More seed for that grower, variety and season joins it. Its plants are its seeds times each jar's best estimate for May 1, or for the day sent if that's later, so a new test can change them. A listed variety is with a grower while it has an open grow-out that's neither short of the crop's plants nor overdue. One ends only when you record its return or its failure."
    </Topic>
    <Topic title="Returned seed">
      "It goes in a new jar, with an empty log. No jar that was on the shelf before it ever leans on its tests, so a good harvest can save a variety but can't make an old jar look younger. It takes over the old jar's reserve only once it has been counted. If it has crossed, it can be given a new name, but it can't join another variety while its parent is on the shelf."
    </Topic>
    <Topic title="Pouring">
      "All of a jar's seed can be poured into another of its variety and harvest year, and then goes by that jar's tests. So the two must be alike. Returned seed is never mixed, neither jar can have a towel waiting, uncounted seed can't join a counted jar, and neither jar's best estimate for next season can be below the other's range. No pour can take a variety off the list to regrow, and no test can be dated before a pour into its jar. Erasing the line in either log takes the pour back."
    </Topic>
    <Topic title="Your records">
      "They're kept in this browser, and are sent nowhere. Download a backup from the Library menu now and then, and use one to move to another computer. If they ever can't be read, a warning offers their text to download, until you dismiss it."
    </Topic>
  </div>
  <section id="crops" class="stack">
    <hgroup>
      <h2>"What's assumed of each crop"</h2>
      <p>"These are round rules of thumb, for seed that's kept dry in a cool room."</p>
    </hgroup>
    <data_table.Table table={@table} label="Crops" cards={false}/>
  </section>
}

view Topic(title: Str, children: view()) {
  <section class="card stack"><h2>{title}</h2><p>children()</p></section>
}
