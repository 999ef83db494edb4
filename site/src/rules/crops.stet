// What the page assumes about each crop. These are round rules of thumb for seed that's kept dry in
// a cool room.
import json { Json }
import unicode

pub type Plants = Int where 1 <= it <= 200

// - `years` is how long a typical jar takes to fall to half germination. It's only a first guess,
//   which the library's own tests correct.
// - `plants` is how many have to be grown together to keep a variety true.
// - `packet` is how many seeds in a packet should come up.
// - `days` is how long a towel takes.
pub table Crop | label: Str   | years: F64 | plants: Plants | packet: Plants | days: Int {
  basil        | "Basil"      | 6.0        | 20             | 30             | 14
  bean         | "Bean"       | 5.0        | 20             | 20             | 8
  beet         | "Beet"       | 6.0        | 40             | 30             | 14
  broccoli     | "Broccoli"   | 5.0        | 50             | 20             | 10
  cabbage      | "Cabbage"    | 5.5        | 50             | 20             | 10
  calendula    | "Calendula"  | 4.5        | 25             | 20             | 14
  carrot       | "Carrot"     | 4.0        | 60             | 80             | 14
  chard        | "Chard"      | 6.0        | 40             | 20             | 14
  coriander    | "Coriander"  | 4.5        | 25             | 30             | 21
  corn         | "Corn"       | 3.5        | 100            | 50             | 7
  cucumber     | "Cucumber"   | 7.5        | 12             | 10             | 7
  dill         | "Dill"       | 4.0        | 25             | 40             | 21
  eggplant     | "Eggplant"   | 5.5        | 12             | 12             | 14
  fava         | "Fava"       | 5.5        | 30             | 16             | 14
  kale         | "Kale"       | 5.5        | 50             | 20             | 10
  leek         | "Leek"       | 3.0        | 50             | 40             | 14
  lettuce      | "Lettuce"    | 4.5        | 12             | 40             | 7
  marigold     | "Marigold"   | 3.5        | 25             | 25             | 7
  melon        | "Melon"      | 7.0        | 12             | 10             | 10
  okra         | "Okra"       | 3.5        | 15             | 15             | 14
  onion        | "Onion"      | 2.5        | 50             | 60             | 12
  parsley      | "Parsley"    | 3.0        | 30             | 30             | 28
  parsnip      | "Parsnip"    | 2.0        | 50             | 60             | 28
  pea          | "Pea"        | 5.0        | 20             | 30             | 8
  pepper       | "Pepper"     | 4.0        | 12             | 12             | 14
  radish       | "Radish"     | 6.0        | 50             | 50             | 6
  spinach      | "Spinach"    | 4.0        | 40             | 40             | 21
  squash       | "Squash"     | 6.0        | 12             | 8              | 7
  sunflower    | "Sunflower"  | 5.0        | 40             | 15             | 7
  tomato       | "Tomato"     | 7.0        | 10             | 15             | 14
  turnip       | "Turnip"     | 6.0        | 50             | 50             | 7
  watermelon   | "Watermelon" | 6.0        | 12             | 8              | 14
  other        | "Other"      | 4.0        | 30             | 25             | 14
}

// These seed in their second year.
pub fn Crop.is_biennial(self) -> Bool {
  self is :beet | :cabbage | :carrot | :chard | :kale | :leek | :onion | :parsley | :parsnip
    | :turnip
}

pub type Name = Text where not it.is_blank(), "can't be blank"

pub data Variety { crop: Crop, name: Name }
pub Variety is Json

const plain_marks = [
  ("’", "'"),
  ("‘", "'"),
  ("“", "\""),
  ("”", "\""),
  ("–", "-"),
  ("—", "-"),
  ("\u{a0}", " "),
]

// Names that read the same have one key. It ignores capitals and extra spaces, and the curled marks
// and long dashes that a phone types in place of plain ones.
pub fn name_key(name: Str) -> Text {
  var plain = unicode.name_key(name)
  for (typeset, mark) in plain_marks { plain = plain.replace(typeset, mark) }
  plain.split(' ').list().filter(word => not word.is_empty()).join(" ")
}
