import ./rules/plan { JarPlan }
import ./seed_pile

// The jar is as full as it really is, its dead seeds are hollow, and a line marks its reserve.
// It's hidden from screen readers, since the same figures are always written beside it.
pub view JarPicture(of: JarPlan) {
  jar = of.forecast.jar
  crop = jar.label.variety.crop

  // A pour can leave it with more than it began with.
  capacity = F64(max(jar.label.first_count, jar.seeds()))
  pile = seed_pile.pile(crop, jar.number, F64(jar.seeds()) / capacity, of.share.stock.likely)
  reserve_level = seed_pile.level(F64(of.share.held) / capacity)

  <svg class="jar-picture" viewBox="0 0 100 128" aria-hidden="true">
    <path class="glass" d="M24 18v6q-14 4-14 18v72q0 12 12 12h56q12 0 12-12v-72q0-14-14-18v-6z"/>
    <path class="dead" d={pile.dead}/>
    <path class="living" d={pile.living} fill={seed_pile.color_of(crop)}/>
    <path class="shine" d="M17 44v30M17 81v5"/>
    if of.share.held > 0 {
      <line class="reserve" x1="3" x2="97" y1={reserve_level} y2={reserve_level}/>
    }
    <rect class="lid" x="19" y="3" width="62" height="16" rx="3"/>
    <text x="50" y="15">"{jar.label.harvest_year}"</text>
  </svg>
}
