// Starting a grow-out, ending it, and reopening it.
part of library

// Seed that goes from the numbered jar to a grower.
pub data Sending { jar: Int, seeds: Seeds, grower: Text, day: Date, takes_two_years: Bool }

// The grow-out that more seed would join, which is the newest that can take it.
pub fn Library.to_join(self, grower: Str, variety: Variety, day: Date) -> GrowOut? {
  @grow_outs.last_where(it => it.takes(grower, variety, day, @jars))
}

// Logs a sending, and returns the number of the grow-out that it starts or joins.
pub fn Library.send(edit self, sending: Sending, today: Date) -> Int {
  claim succeeds == any named in old @jars {
    named.number == sending.jar
      and sending.seeds <= named.seeds()
      and sending.day <= today
      and sending.day.year >= named.label.harvest_year
  }

  claim if fails { identical(self, old self) }
  claim @jars.size == old @jars.size

  // The seeds come out of the jar that was named, and no other jar changes.
  claim every i, before in old @jars {
    if succeeds and before.number == sending.jar {
      use = jar.Use.sent_to_regrow(sending.seeds, sending.grower)
      @jars[i].seeds() == before.seeds() - sending.seeds
        and @jars[i].entries == before.entries + [Entry { day: sending.day, use, grow_out: result }]
        and is_same_jar(@jars[i], before)
    } else {
      identical(@jars[i], before)
    }
  }

  // They join the newest grow-out that can take them, which stays as it was, or else start one.
  claim every named in old @jars {
    if succeeds and named.number == sending.jar {
      fitting = (old @grow_outs).filter(it => {
        it.takes(sending.grower, named.label.variety, sending.day, old @jars)
      })

      if fitting.is_empty() {
        @grow_outs == old @grow_outs + [started_by(sending, result)]
      } else {
        @grow_outs == old @grow_outs
          and (any it in fitting { it.number == result })
          and every it in fitting { it.number <= result }
      }
    }
  }

  Sending { seeds, grower, day, .. } = sending
  position = @position(sending.jar)
  joined = @to_join(grower, @jars[position].label.variety, day)
  number = joined?.number else @next_grow_out
  @jars[position].log(Entry { day, use: :sent_to_regrow(seeds, grower), grow_out: number }, today)
  if joined is none {
    season = seasons.season_of(day)
    @grow_outs.push(GrowOut { number, grower, season, takes_two_years: sending.takes_two_years })
    @next_grow_out += 1
  }

  number
}

spec fn started_by(sending: Sending, number: Int) -> GrowOut {
  GrowOut {
    number,
    grower: sending.grower,
    season: seasons.season_of(sending.day),
    takes_two_years: sending.takes_two_years,
    ending: none,
  }
}

// Shelves a grow-out's harvest, which ends it, and returns the new jar's number.
pub fn Library.bring_home(
  edit self,
  number: Int,
  year: HarvestYear,
  seeds: Seeds,
  grower: Str,
  today: Date,
) -> Int {
  claim succeeds == any named in old @grow_outs {
    named.number == number
      and named.is_open()
      and grow_out.allows_harvest(named, year, old @jars)
      and named.main_jar(old @jars).label.harvest_year <= year <= today.year
  }

  claim if fails { identical(self, old self) }
  claim if succeeds {
    has_ending(old @grow_outs, @grow_outs, number, some(:returned(result, today)))
  }

  // As with any return, the jars that were there stay as they were, and the new one's log is empty.
  claim if succeeds { identical(@jars[..@jars.size - 1], old @jars[..]) }
  claim every named in old @grow_outs {
    if succeeds and named.number == number {
      returned = @jars[@jars.size - 1]
      returned.number == result and returned.entries.is_empty() and any main in old @jars {
        grow_out.is_main(main, named, old @jars)
          and returned.origin == :returned(main.number, today)
          and returned.label
            == Label { variety: main.label.variety, harvest_year: year, first_count: seeds, grower }
      }
    }
  }

  position = @grow_out_position(number)
  if not @grow_outs[position].is_open() { fail Refusal.already_ended }
  last_sent = @grow_outs[position].last_sent(@jars)
  if year < last_sent.year { fail Refusal.before_last_sending(last_sent) }
  parent = @grow_outs[position].main_jar(@jars).number
  returned = @take_back(Harvest { parent, year, seeds, grower }, today)
  @grow_outs[position].ending = :returned(returned, today)
  returned
}

pub fn Library.record_failure(edit self, number: Int, day: Date, reason: Str, today: Date) {
  claim succeeds == any named in old @grow_outs {
    named.number == number
      and named.is_open()
      and grow_out.is_sent_by(named, day, old @jars)
      and day <= today
  }

  claim if fails { identical(self, old self) }
  claim if succeeds {
    has_ending(old @grow_outs, @grow_outs, number, some(:failed(day, reason)))
  }

  // Fits, reserves, packets and the list to regrow are worked out from the jars alone.
  claim identical(@jars, old @jars)

  position = @grow_out_position(number)
  if not @grow_outs[position].is_open() { fail Refusal.already_ended }
  if day > today { fail Refusal.in_the_future }
  last_sent = @grow_outs[position].last_sent(@jars)
  if day < last_sent { fail Refusal.before_last_sending(last_sent) }
  @grow_outs[position].ending = :failed(day, reason)
}

pub fn Library.reopen(edit self, number: Int) {
  claim succeeds == any named in old @grow_outs {
    named.number == number
      and not named.is_open()
      and every shelved in old @jars { named.returned_jar() != shelved.number }
  }

  claim if fails { identical(self, old self) }
  claim if succeeds { has_ending(old @grow_outs, @grow_outs, number, none) }
  claim identical(@jars, old @jars)

  position = @grow_out_position(number)
  if @grow_outs[position].is_open() { fail Refusal.already_open }
  if @grow_outs[position].returned_jar() is some(returned) and @jar(returned) is not none {
    fail Refusal.returned_jar_is_shelved(returned)
  }

  @grow_outs[position].ending = none
}

// The numbered grow-out has this ending, and nothing else about any of them has changed.
spec fn has_ending(before: [GrowOut], after: [GrowOut], number: Int, ending: Ending?) -> Bool {
  after.size == before.size and every i, it in before {
    after[i] == if it.number == number { GrowOut { ..it, ending } } else { it }
  }
}

fn Library.grow_out_position(self, number: Int) -> Size {
  claim if succeeds {
    every i, it in @grow_outs { (it.number == number) == (i == result) }
  }

  @grow_outs.find_where(it => it.number == number) else fail Refusal.no_such_grow_out
}
