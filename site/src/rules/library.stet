// All the jars of a seed library, and its grow-outs. This is what's saved.
import json { Json }
import time { Date }
import ./crops { Variety }
import ./grow_out { Ending, GrowOut }
import ./jar { Entry, HarvestYear, Jar, Label, Origin, Outcome, Seeds, Towel }
import ./leaning
import ./older
import ./plan
import ./pour { Pour }
import ./refusals { Refusal }
import ./seasons

part library/saved
part library/names
part library/years

pub type Library {
  pub readonly jars: List<Jar>,
  pub readonly next_number: Int,
  pub readonly grow_outs: List<GrowOut>,
  pub readonly next_grow_out: Int,
}
  // Numbers go up in the order that jars were shelved, and are never used twice.
  claim every i in 1..@jars.size { @jars[i - 1].number < @jars[i].number }
  claim every shelved in @jars { shelved.number < @next_number }
  claim every method { @next_number >= old @next_number }
  // Grow-outs are numbered in the same way.
  claim every i, later in @grow_outs {
    every earlier in @grow_outs[..i] { earlier.number < later.number }
  }
  claim every it in @grow_outs { it.number < @next_grow_out }
  claim every method { @next_grow_out >= old @next_grow_out }
  // Every sending is in exactly one grow-out, and every grow-out has a sending.
  claim every shelved in @jars {
    every entry in shelved.entries {
      not entry.is_sending() or any it in @grow_outs { entry.grow_out == it.number }
    }
  }
  claim every it in @grow_outs { it.has_seed_in(@jars) }
  // A returned jar ends one at most.
  claim every a in @grow_outs {
    every b in @grow_outs {
      a.returned_jar() is none or a.returned_jar() != b.returned_jar() or a.number == b.number
    }
  }
  claim every it in @grow_outs {
    if it.returned_jar() is some(number) { number < @next_number }
  }
  // Nothing ends or reopens a grow-out but the changes that a volunteer makes for just that.
  claim every method except [bring_home, record_failure, reopen] {
    every it in @grow_outs {
      (old @grow_outs).has(it) or (it.is_open() and it.number >= old @next_grow_out)
    }
  }
  // This is claimed of each change and not of every library, since one that was saved with a wrong
  // year has to open before it can be corrected. `shelve` is private, so its callers prove it.
  claim every method except [shelve] {
    if has_possible_dates(old @jars) { has_possible_dates(@jars) }
  }
  claim every method except [shelve] {
    if has_one_spelling(old @jars) { has_one_spelling(@jars) }
  }
  claim every method {
    if has_possible_harvests(old @grow_outs, old @jars) { has_possible_harvests(@grow_outs, @jars) }
  }

pub fn Library.new() -> Library {
  claim result.jars.is_empty()

  Library { jars: [], next_number: 1, grow_outs: [], next_grow_out: 1 }
}

pub fn Library.jar(self, number: Int) -> Jar? {
  @jars.first_where(shelved => shelved.number == number)
}

fn Library.position(self, number: Int) -> Size {
  claim if succeeds {
    every i, shelved in @jars { (shelved.number == number) == (i == result) }
  }

  @jars.find_where(shelved => shelved.number == number) else fail Refusal.no_such_jar
}

fn Library.shelve(edit self, label: Label, origin: Origin, today: Date) -> Int {
  if label.harvest_year > today.year { fail Refusal.in_the_future }
  number = @next_number
  @jars.push(Jar(number, label, origin))
  @next_number += 1
  number
}

// Shelves seed that was given or bought, and returns its jar's number.
pub fn Library.add(edit self, label: Label, today: Date) -> Int {
  claim succeeds == (label.harvest_year <= today.year)
  claim if fails { identical(self, old self) }
  claim if succeeds { identical(@jars[..@jars.size - 1], old @jars[..]) }
  claim if succeeds {
    fresh = @jars[@jars.size - 1]
    fresh.number == result
      and fresh.entries.is_empty()
      and fresh.origin == :donated
      and is_as_written(fresh.label, label)
  }

  @shelve(Label { ..label, variety: respelled(label.variety, @jars) }, :donated, today)
}

// Seed that a gardener has grown from one of the library's jars.
pub data Harvest { parent: Int, year: HarvestYear, seeds: Seeds, grower: Text }

// Shelves returned seed, and returns its jar's number.
pub fn Library.take_back(edit self, harvest: Harvest, today: Date) -> Int {
  claim succeeds == any source in old @jars {
    source.number == harvest.parent and source.label.harvest_year <= harvest.year <= today.year
  }

  claim if fails { identical(self, old self) }

  // Every jar that was there stays just as it was, including the one that the seed came from.
  claim if succeeds { identical(@jars[..@jars.size - 1], old @jars[..]) }

  // The seed starts a history of its own, in a jar that's numbered after all the others.
  claim if succeeds {
    fresh = @jars[@jars.size - 1]
    fresh.number == result
      and fresh.entries.is_empty()
      and fresh.seeds() == harvest.seeds
      and fresh.label.harvest_year == harvest.year
      and fresh.label.grower == harvest.grower
      and fresh.origin == :returned(harvest.parent, today)
  }

  // It's of its parent's variety, and so can fill no other's reserve.
  claim every source in old @jars {
    if succeeds and source.number == harvest.parent {
      @jars[@jars.size - 1].label.variety == source.label.variety
    }
  }

  parent = @jars[@position(harvest.parent)].label
  if harvest.year < parent.harvest_year { fail Refusal.older_than_parent(parent.harvest_year) }
  label = Label {
    variety: parent.variety,
    harvest_year: harvest.year,
    first_count: harvest.seeds,
    grower: harvest.grower,
  }

  @shelve(label, :returned(harvest.parent, today), today)
}

fn Library.grow_out_position(self, number: Int) -> Size {
  claim if succeeds {
    every i, it in @grow_outs { (it.number == number) == (i == result) }
  }

  @grow_outs.find_where(it => it.number == number) else fail Refusal.no_such_grow_out
}

// The numbered grow-out has this ending, and nothing else about any of them has changed.
spec fn has_ending(before: [GrowOut], after: [GrowOut], number: Int, ending: Ending?) -> Bool {
  after.size == before.size and every i, it in before {
    after[i] == if it.number == number { GrowOut { ..it, ending } } else { it }
  }
}

// Shelves a grow-out's harvest, which ends it, and returns the new jar's number.
pub fn Library.bring_home(
  edit self,
  number: Int,
  year: HarvestYear,
  seeds: Seeds,
  grower: Str,
  today: Date,
) -> Int {
  claim succeeds == any named in old @grow_outs {
    named.number == number
      and named.is_open()
      and grow_out.allows_harvest(named, year, old @jars)
      and named.main_jar(old @jars).label.harvest_year <= year <= today.year
  }

  claim if fails { identical(self, old self) }
  claim if succeeds {
    has_ending(old @grow_outs, @grow_outs, number, some(:returned(result, today)))
  }

  // As with any return, the jars that were there stay as they were, and the new one's log is empty.
  claim if succeeds { identical(@jars[..@jars.size - 1], old @jars[..]) }
  claim every named in old @grow_outs {
    if succeeds and named.number == number {
      fresh = @jars[@jars.size - 1]
      fresh.number == result and fresh.entries.is_empty() and any main in old @jars {
        grow_out.is_main(main, named, old @jars)
          and fresh.origin == :returned(main.number, today)
          and fresh.label
            == Label { variety: main.label.variety, harvest_year: year, first_count: seeds, grower }
      }
    }
  }

  position = @grow_out_position(number)
  if not @grow_outs[position].is_open() { fail Refusal.already_ended }
  last_sent = @grow_outs[position].last_sent(@jars)
  if year < last_sent.year { fail Refusal.before_last_sending(last_sent) }
  parent = @grow_outs[position].main_jar(@jars).number
  fresh = @take_back(Harvest { parent, year, seeds, grower }, today)
  @grow_outs[position].ending = :returned(fresh, today)
  fresh
}

pub fn Library.record_failure(edit self, number: Int, day: Date, reason: Str, today: Date) {
  claim succeeds == any named in old @grow_outs {
    named.number == number
      and named.is_open()
      and grow_out.is_sent_by(named, day, old @jars)
      and day <= today
  }

  claim if fails { identical(self, old self) }
  claim if succeeds {
    has_ending(old @grow_outs, @grow_outs, number, some(:failed(day, reason)))
  }

  // Fits, reserves, packets and the list to regrow are worked out from the jars alone.
  claim identical(@jars, old @jars)

  position = @grow_out_position(number)
  if not @grow_outs[position].is_open() { fail Refusal.already_ended }
  if day > today { fail Refusal.in_the_future }
  last_sent = @grow_outs[position].last_sent(@jars)
  if day < last_sent { fail Refusal.before_last_sending(last_sent) }
  @grow_outs[position].ending = :failed(day, reason)
}

pub fn Library.reopen(edit self, number: Int) {
  claim succeeds == any named in old @grow_outs {
    named.number == number
      and not named.is_open()
      and every shelved in old @jars { named.returned_jar() != shelved.number }
  }

  claim if fails { identical(self, old self) }
  claim if succeeds { has_ending(old @grow_outs, @grow_outs, number, none) }
  claim identical(@jars, old @jars)

  position = @grow_out_position(number)
  if @grow_outs[position].is_open() { fail Refusal.already_open }
  if @grow_outs[position].returned_jar() is some(returned) and @jar(returned) is not none {
    fail Refusal.returned_jar_is_shelved(returned)
  }

  @grow_outs[position].ending = none
}

// The two differ in nothing but their logs.
spec fn is_same_jar(a: Jar, b: Jar) -> Bool {
  a.number == b.number and a.label == b.label and a.origin == b.origin
}

// Logs anything but a sending, which needs a grow-out, or a pour, which needs two jars.
pub fn Library.log(edit self, number: Int, entry: Entry, today: Date) {
  require not entry.is_sending() and not entry.is_pour()
  claim succeeds == any named in old @jars {
    named.number == number
      and entry.seeds() <= named.seeds()
      and entry.day <= today
      and entry.day.year >= named.label.harvest_year
      and not jar.is_test_before_pour(entry, named)
  }

  claim if fails { identical(self, old self) }
  claim @jars.size == old @jars.size

  // The seeds come out of the jar that was named, and no other jar changes.
  claim every i, before in old @jars {
    if succeeds and before.number == number {
      @jars[i].seeds() == before.seeds() - entry.seeds()
        and @jars[i].entries == before.entries + [entry]
        and is_same_jar(@jars[i], before)
    } else {
      identical(@jars[i], before)
    }
  }

  @jars[@position(number)].log(entry, today)
}

// Seed that goes from the numbered jar to a grower.
pub data Sending { jar: Int, seeds: Seeds, grower: Text, day: Date, takes_two_years: Bool }

// The grow-out that more seed would join, which is the newest that can take it.
pub fn Library.to_join(self, grower: Str, variety: Variety, day: Date) -> GrowOut? {
  @grow_outs.last_where(it => it.takes(grower, variety, day, @jars))
}

// Logs a sending, and returns the number of the grow-out that it starts or joins.
pub fn Library.send(edit self, sending: Sending, today: Date) -> Int {
  claim succeeds == any named in old @jars {
    named.number == sending.jar
      and sending.seeds <= named.seeds()
      and sending.day <= today
      and sending.day.year >= named.label.harvest_year
  }

  claim if fails { identical(self, old self) }
  claim @jars.size == old @jars.size

  // The seeds come out of the jar that was named, and no other jar changes.
  claim every i, before in old @jars {
    if succeeds and before.number == sending.jar {
      use = jar.Use.sent_to_regrow(sending.seeds, sending.grower)
      @jars[i].seeds() == before.seeds() - sending.seeds
        and @jars[i].entries == before.entries + [Entry { day: sending.day, use, grow_out: result }]
        and is_same_jar(@jars[i], before)
    } else {
      identical(@jars[i], before)
    }
  }

  // They join the newest grow-out that can take them, which stays as it was, or else start one.
  claim every named in old @jars {
    if succeeds and named.number == sending.jar {
      fitting = (old @grow_outs).filter(it => {
        it.takes(sending.grower, named.label.variety, sending.day, old @jars)
      })

      if fitting.is_empty() {
        @grow_outs == old @grow_outs + [started_by(sending, result)]
      } else {
        @grow_outs == old @grow_outs
          and (any it in fitting { it.number == result })
          and every it in fitting { it.number <= result }
      }
    }
  }

  Sending { seeds, grower, day, .. } = sending
  position = @position(sending.jar)
  joined = @to_join(grower, @jars[position].label.variety, day)
  number = joined?.number else @next_grow_out
  @jars[position].log(Entry { day, use: :sent_to_regrow(seeds, grower), grow_out: number }, today)
  if joined is none {
    season = seasons.season_of(day)
    @grow_outs.push(GrowOut { number, grower, season, takes_two_years: sending.takes_two_years })
    @next_grow_out += 1
  }

  number
}

spec fn started_by(sending: Sending, number: Int) -> GrowOut {
  GrowOut {
    number,
    grower: sending.grower,
    season: seasons.season_of(sending.day),
    takes_two_years: sending.takes_two_years,
    ending: none,
  }
}

pub fn Library.settle(edit self, number: Int, day: Date, towel: Towel, outcome: Outcome) {
  require jar.fits(outcome, towel.sown)
  claim succeeds == any named in old @jars {
    named.number == number and named.entries.has(Entry { day, use: :tested(towel) })
  }

  claim if fails { identical(self, old self) }
  claim @jars.size == old @jars.size
  claim every i, before in old @jars { @jars[i].seeds() == before.seeds() }

  // The count goes on that towel in the jar that was named, and nothing else changes.
  claim every i, before in old @jars {
    after = @jars[i]
    if succeeds and before.number == number {
      jar.is_settled(before.entries, after.entries, day, towel, outcome)
        and is_same_jar(after, before)
    } else {
      identical(after, before)
    }
  }

  @jars[@position(number)].settle(day, towel, outcome)
}

// Erases anything but a pour, which has a line in two jars.
pub fn Library.erase(edit self, number: Int, entry: Entry) {
  require not entry.is_pour()
  claim succeeds == any named in old @jars {
    named.number == number
      and named.entries.has(entry)
      and named.seeds() + entry.seeds() <= jar.max_seeds
  }

  claim if fails { identical(self, old self) }
  claim @jars.size == old @jars.size

  // The seeds go back in the jar that was named, and no other jar changes.
  claim every i, before in old @jars {
    after = @jars[i]
    if succeeds and before.number == number {
      after.seeds() == before.seeds() + entry.seeds()
        and jar.is_erased(before.entries, after.entries, entry)
        and is_same_jar(after, before)
    } else {
      identical(after, before)
    }
  }

  // A grow-out goes with its last sending, and the rest stay as they were.
  claim @grow_outs == (old @grow_outs).filter(it => it.has_seed_in(@jars))

  @jars[@position(number)].erase(entry)

  // Every entry that's left was in its jar before, so its grow-out is still listed.
  prove every i, shelved in @jars {
    every kept in shelved.entries { (old @jars)[i].entries.has(kept) }
  }

  @grow_outs.retain(it => it.has_seed_in(@jars))
}

// Tips all of a jar's seed into another.
pub fn Library.pour(edit self, from: Int, into: Int, today: Date) -> Pour {
  claim succeeds == any source in old @jars {
    source.number == from and any target in old @jars {
      target.number == into
        and pour.may_mix(source, target, old @jars, today)
        and source.seeds() > 0
        and source.seeds() + target.seeds() <= jar.max_seeds
        and source.label.harvest_year <= today.year
        and target.label.harvest_year <= today.year
        and (plan.lacks_reserve_if_poured(source, target, old @jars, today)
          or not plan.lacks_reserve(source.label.variety, old @jars, today))
    }
  }

  claim if fails { identical(self, old self) }
  claim identical(self, Library { ..old self, jars: @jars }) and @jars.size == old @jars.size
  claim if succeeds {
    result.from == from and result.into == into and result.day == today
  }

  // No seed is made or lost.
  claim all_seeds(@jars) == all_seeds(old @jars)

  // Every seed keeps its age, so no later test can pass fresh seed off as old seed that kept well.
  claim every year: Int { seeds_of_year(@jars, year) == seeds_of_year(old @jars, year) }

  // Returned seed is never mixed, and no seed that nobody has counted comes to pass for counted.
  claim every i, before in old @jars { before.origin == :donated or identical(@jars[i], before) }
  claim counted_seeds(@jars) <= counted_seeds(old @jars)

  // No seed joins or leaves a jar while a count is still to come for it.
  claim every i, before in old @jars {
    not before.has_towel_waiting() or identical(@jars[i], before)
  }

  // However few seeds move, none is rated below what its new jar's reserve counts on, and no good
  // seed is lost in a jar that's rated below what its own reserve counted on.
  claim every planned in plan.all(old @jars, today) {
    every a in planned.jars {
      every b in planned.jars {
        pair = (a.forecast.jar.number, b.forecast.jar.number)
        if succeeds and (pair == (from, into) or pair == (into, from)) {
          a.forecast.in_season(planned.season + 1).likely >= b.share.stock.cautious
        }
      }
    }
  }

  // Every variety that was on the list to regrow stays there.
  claim every before in plan.all(old @jars, today) {
    every after in plan.all(@jars, today) {
      before.variety != after.variety or not before.must_regrow() or after.must_regrow()
    }
  }

  // All of it moves, each of the two gains its line, and no third jar changes.
  claim every i, before in old @jars {
    after = @jars[i]
    if succeeds and before.number == from {
      result.seeds == before.seeds()
        and after.seeds() == 0
        and after.entries == before.entries + [result.line_out()]
        and is_same_jar(after, before)
    } else if succeeds and before.number == into {
      after.seeds() == before.seeds() + result.seeds
        and after.entries == before.entries + [result.line_in()]
        and is_same_jar(after, before)
    } else {
      identical(after, before)
    }
  }

  (source, target) = (@position(from), @position(into))
  pour.check_mix(@jars[source], @jars[target], @jars, today)
  proof pour.alike_jars_bear_out_reserves(@jars, source, target, today)
  seeds = Seeds.of(@jars[source].seeds()) else fail Refusal.too_few_seeds(0)
  made = Pour { from, into, seeds, day: today }

  // It can still be refused, so it's tried on a copy of the shelf.
  var poured = copy @jars
  poured[source].log(made.line_out(), today)
  poured[target].log(made.line_in(), today)
  proof leaning.pour_is_no_test(@jars[source], poured[source], made.line_out())
  proof leaning.pour_is_no_test(@jars[target], poured[target], made.line_in())
  proof plan.move_changes_one_variety(@jars, poured, source, target, today)
  variety = @jars[source].label.variety
  if plan.is_listed(variety, @jars, today) and not plan.is_listed(variety, poured, today) {
    fail Refusal.takes_variety_off_list
  }

  proof plan.list_is_from_shelf(@jars, today)
  proof plan.list_is_from_shelf(poured, today)
  @jars = poured
  made
}

spec fn all_seeds(jars: [Jar]) -> Int { jars.sum(jar.balance) }

spec fn seeds_of_year(jars: [Jar], year: Int) -> Int {
  jars.sum(it => if it.label.harvest_year == year { jar.balance(it) } else { 0 })
}

spec fn counted_seeds(jars: [Jar]) -> Int {
  jars.sum(it => if it.is_counted() { jar.balance(it) } else { 0 })
}

// Takes back both lines of a pour, and its seeds.
pub fn Library.erase_pour(edit self, made: Pour) {
  claim succeeds
    == (made.from != made.into
      and (any source in old @jars {
        source.number == made.from
          and source.entries.has(made.line_out())
          and source.seeds() + made.seeds <= jar.max_seeds
      })
      and any target in old @jars {
        target.number == made.into
          and target.entries.has(made.line_in())
          and target.seeds() >= made.seeds
      })

  claim if fails { identical(self, old self) }
  claim identical(self, Library { ..old self, jars: @jars }) and @jars.size == old @jars.size

  // No seed is made or lost.
  claim all_seeds(@jars) == all_seeds(old @jars)

  // Just those seeds go back, each of the two loses its line, and no third jar changes.
  claim every i, before in old @jars {
    after = @jars[i]
    if succeeds and before.number == made.from {
      after.seeds() == before.seeds() + made.seeds
        and jar.is_erased(before.entries, after.entries, made.line_out())
        and is_same_jar(after, before)
    } else if succeeds and before.number == made.into {
      after.seeds() == before.seeds() - made.seeds
        and jar.is_erased(before.entries, after.entries, made.line_in())
        and is_same_jar(after, before)
    } else {
      identical(after, before)
    }
  }

  source = @position(made.from) catch _ { fail Refusal.poured_jar_removed(made.from) }
  target = @position(made.into) catch _ { fail Refusal.poured_jar_removed(made.into) }
  if source == target { fail Refusal.same_jar }

  var refilled = copy @jars[source]
  refilled.erase(made.line_out())
  left = @jars[target].seeds()
  if left < made.seeds { fail Refusal.poured_seed_used(made.into, left, made.seeds) }
  @jars[target].erase(made.line_in())
  @jars[source] = refilled
}

pub fn Library.relabel(edit self, number: Int, label: Label, today: Date) {
  claim succeeds == any named in old @jars {
    named.number == number
      and label.harvest_year <= today.year
      and jar.agrees_with(label, named)
      and fits_generations(named, label.harvest_year, old @jars)
      and fits_parent(named, label.variety, old @jars)
      and fits_sendings(number, label.harvest_year, old @grow_outs, old @jars)
  }

  claim if fails { identical(self, old self) }
  claim @jars.size == old @jars.size

  // Returned seed never moves in with the jars of a variety that it wasn't grown from.
  claim every i, before in old @jars {
    variety = @jars[i].label.variety
    is_namesake(variety, before.label.variety) or every parent in old @jars {
      not before.is_grown_from(parent)
        or is_namesake(variety, parent.label.variety)
        or every other in old @jars { other.label.variety != variety }
    }
  }

  // The jar that was named keeps its history, and no other jar changes.
  claim every i, before in old @jars {
    after = @jars[i]
    if succeeds and before.number == number {
      is_as_written(after.label, label)
        and after.number == number
        and after.origin == before.origin
        and after.entries == before.entries
    } else {
      identical(after, before)
    }
  }

  if label.harvest_year > today.year { fail Refusal.in_the_future }
  position = @position(number)
  check_generations(@jars[position], label.harvest_year, @jars)
  check_sendings(number, label.harvest_year, @grow_outs, @jars)
  check_parent(@jars[position], label.variety, @jars)
  variety = respelled(label.variety, @jars.filter(shelved => shelved.number != number))
  @jars[position].relabel(Label { ..label, variety })
}

pub fn Library.remove(edit self, number: Int) {
  claim succeeds == any named in old @jars {
    named.number == number
      and every it in old @grow_outs { not (it.is_open() and named.has_sent_to(it.number)) }
  }

  claim if fails { identical(self, old self) }

  // Every other jar stays as it was, even one that was grown from this one.
  claim if succeeds {
    identical(@jars, (old @jars).filter(shelved => shelved.number != number))
  }

  // A grow-out goes with its last sending, and the rest stay as they were.
  claim @grow_outs == (old @grow_outs).filter(it => it.has_seed_in(@jars))

  // So no grower who still has seed is forgotten.
  claim every it in old @grow_outs { not it.is_open() or @grow_outs.has(it) }

  position = @position(number)
  growing = @grow_outs.filter(it => it.is_open() and @jars[position].has_sent_to(it.number))
  if not growing.is_empty() { fail Refusal.with_growers(growing.map(it => it.grower)) }
  _ = @jars.remove(position)
  @grow_outs.retain(it => it.has_seed_in(@jars))
}
