// A jar's sprouting tests. Each is a towel in its log, which waits until it's counted or spoils.
part of jar

pub const max_towel = 100

pub type TowelSize = Int where 1 <= it <= max_towel, "must be from 1 to 100"

// A spoiled towel dried out or went moldy. It used its seeds, but says nothing about the jar.
pub type Outcome = waiting | spoiled | sprouted(Int)

pub data Towel { sown: TowelSize, outcome: Outcome } where fits(outcome, sown)

pub fn fits(outcome: Outcome, sown: Int) -> Bool {
  if outcome is :sprouted(count) { 0 <= count <= sown } else { true }
}

pub data CountedTowel { day: Date, sown: Int, sprouted: Int }

// A towel that's waiting or spoiled isn't a count.
fn Entry.counted_towel(self) -> CountedTowel? {
  :tested(towel) = @use else return none
  :sprouted(sprouted) = towel.outcome else return none
  CountedTowel { day: @day, sown: towel.sown, sprouted }
}

pub fn Jar.counted_towels(self) -> List<CountedTowel> {
  @entries.filter_map(entry => entry.counted_towel())
}

pub fn Jar.is_counted(self) -> Bool { @entries.any(entry => entry.counted_towel() is not none) }

pub fn Jar.last_counted(self) -> Date? { @counted_towels().map(it => it.day).max() }

// It's ready to count once it has no days left.
pub data WaitingTowel { jar: Jar, day: Date, towel: Towel, days_left: Int }

fn Entry.waiting_towel(self) -> Towel? {
  if @use is :tested(towel) and towel.outcome is :waiting { towel } else { none }
}

pub fn Jar.has_towel_waiting(self) -> Bool {
  @entries.any(entry => entry.waiting_towel() is not none)
}

pub fn Jar.waiting_towels(self, today: Date) -> List<WaitingTowel> {
  @entries.filter_map(entry => {
    towel = try entry.waiting_towel()
    days_left = entry.day.day_number() + @label.variety.crop.days - today.day_number()
    WaitingTowel { jar: self, day: entry.day, towel, days_left }
  })
}

// The outcome is on that day's towel, and every other entry is as it was.
pub spec fn is_settled(
  before: [Entry],
  after: [Entry],
  day: Date,
  towel: Towel,
  outcome: Outcome,
) -> Bool {
  after.size == before.size and any at in 0..before.size {
    before[at] == Entry { day, use: :tested(towel) }
      and after[at].day == day
      and (after[at].use is :tested(counted)
        and counted.sown == towel.sown
        and counted.outcome == outcome)
      and every i in 0..before.size { i == at or after[i] == before[i] }
  }
}

// Records how a towel turned out. An entry is found by its value and not by its position, which
// another tab may have changed. Two that are equal are interchangeable.
pub fn Jar.settle(edit self, day: Date, towel: Towel, outcome: Outcome) {
  require fits(outcome, towel.sown)

  claim succeeds == (old @entries).has(Entry { day, use: :tested(towel) })
  claim if fails { identical(self, old self) }
  claim if succeeds { is_settled(old @entries, @entries, day, towel, outcome) }
  claim identical(self, Jar { ..old self, entries: @entries })

  // The seeds left the jar when they were sown, and aren't taken again.
  claim @seeds() == old @seeds()

  position = @entries.find(Entry { day, use: :tested(towel) }) else fail Refusal.no_such_entry
  @entries[position] = Entry { day, use: :tested(Towel { sown: towel.sown, outcome }) }
}
