// Works out the seeds to draw in a picture of a jar. They come as two SVG paths, and not an element
// each, so that a long shelf stays quick.
import random
import ./rules/crops { Crop }
import ./rules/decline { Percent }

// The inside of the glass, in the picture's units.
const left = 15.0
const width = 70.0
const floor = 121.0
const depth = 80.0

table Grain | columns: Int | rows: Int | length: F64 | breadth: F64 {
  bean      | 5            | 8         | 7.4         | 4.7
  round     | 6            | 8         | 5.4         | 5.0
  flat      | 7            | 11        | 5.3         | 3.0
  fine      | 9            | 12        | 3.5         | 2.9
}

table grain_of(crop: Crop) -> Grain {
  :bean or :fava or :squash or :watermelon  => :bean
  :pea or :corn or :okra or :beet or :chard => :round
  :sunflower or :cucumber or :melon or :lettuce or :parsnip => :flat
  :calendula or :marigold or :dill or :pepper or :carrot => :flat
  else                                      => :fine
}

// Most real seeds are brown, so these take the color of what they grow into.
pub table color_of(crop: Crop) -> Literal {
  :tomato or :radish or :watermelon          => "#d4452f"
  :pepper or :chard                          => "#c22b4c"
  :carrot or :squash or :calendula or :marigold => "#e5821f"
  :corn or :sunflower or :melon              => "#dfa912"
  :lettuce or :pea or :cucumber or :okra     => "#72a634"
  :kale or :spinach or :broccoli or :cabbage => "#2f8566"
  :basil or :parsley or :dill or :coriander  => "#4a9444"
  :bean or :beet or :eggplant or :turnip     => "#93467e"
  else                                       => "#b5823f"
}

pub data Pile { living: Text, dead: Text }

// `fullness` is from 0 to 1. A jar's number decides how its seeds lie, so they don't jump about.
pub fn pile(crop: Crop, number: Int, fullness: F64, rate: Percent) -> Pile {
  grain = grain_of(crop)
  count = (fullness * F64(grain.columns * grain.rows)).ceil().to_int_clamped(0, 1000)
  var rng = random.new(u64.wrap(number))
  var seeds = List<Text>()
  for i in 0..count {
    seeds.push(seed_at(grain, i / grain.columns, i % grain.columns, edit rng))
  }

  rng.shuffle(edit seeds)
  living = (count * rate + 50) / 100
  Pile { living: seeds[..living].join(""), dead: seeds[living..].join("") }
}

// The height in the picture that a jar of this fullness is filled to.
pub fn level(fullness: F64) -> F64 { floor - depth * fullness }

// An ellipse that's nudged and tilted a little, with every other row shifted as in a real pile.
fn seed_at(grain: Grain, row: Int, column: Int, edit rng: random.Rng) -> Text {
  shift = if row % 2 == 0 { 0.35 } else { 0.65 }
  x = left + width * (F64(column) + shift) / F64(grain.columns) + rng.float() - 0.5
  y = level((F64(row) + 0.5) / F64(grain.rows)) + rng.float() - 0.5
  tilt = 90.0 * rng.float() - 45.0
  (dx, dy) = (grain.length * tilt.to_radians().cos(), grain.length * tilt.to_radians().sin())
  (from, to) = (point(x - dx, y - dy), point(x + dx, y + dy))
  arc = "A{grain.length - 0.2} {grain.breadth - 0.1} {tilt.to_fixed(0)} 0 0"
  "M{from}{arc} {to}{arc} {from}Z"
}

fn point(x: F64, y: F64) -> Text { "{x.to_fixed(1)} {y.to_fixed(1)}" }
