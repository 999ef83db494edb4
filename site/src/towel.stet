// A damp towel, on which each seed can be tapped once it has sprouted.
import ./rules/crops { Crop }
import ./seed_pile

pub view Towel(crop: Crop, sprouted: [Bool], on.tap: Int) {
  <div class="towel" role="group" aria-label="The towel">
    for i, has_sprouted in sprouted key i {
      <button
        type="button"
        class="plain"
        aria-label="Seed {i + 1}"
        aria-pressed={has_sprouted}
        on.click={on.tap(i)}
      >
        <Seed crop={crop} place={i} has_sprouted={has_sprouted}/>
      </button>
    }
  </div>
}

// A towel that's only to look at.
pub view SmallTowel(crop: Crop, sown: Int) {
  <div class="towel small-towel" aria-hidden="true">
    for i in 0..min(sown, 20) { <Seed crop={crop} place={i} has_sprouted={false}/> }
  </div>
}

view Seed(crop: Crop, place: Int, has_sprouted: Bool) {
  <svg viewBox="0 0 40 40" aria-hidden="true" style.rotate="{place * 37 % 50 - 25}deg">
    if has_sprouted {
      <g class="sprout">
        <path class="root" d="M20 28q-1 6 4 10"/>
        <path class="stem" d="M20 24q2-6 0-12"/>
        <path class="leaf" d="M20 13q-10 1-11-8q10-1 11 8q1-10 12-10q-1 10-12 10z"/>
      </g>
    }
    <ellipse cx="20" cy="25" rx="7.5" ry="5.2" fill={seed_pile.color_of(crop)}/>
  </svg>
}
