// How each grow-out is doing, and so which varieties are with a grower.
import time { Date }
import ./crops { Variety }
import ./forecast { Forecast }
import ./grow_out { GrowOut }
import ./jar { Jar }
import ./library { Library }
import ./plan { JarPlan }

pub data Portion { key jar: Int, seeds: Int }

pub data Progress {
  grow_out: GrowOut,
  variety: Variety,
  main_jar: Int,
  portions: List<Portion>,
  first_sent: Date,
  plants: Int,
  is_short: Bool,
  is_overdue: Bool,
}

pub fn Progress.seeds(self) -> Int { @portions.sum(it => it.seeds) }

// What a variety's jars have sent to a grow-out, in hundredths of a plant.
spec fn expected_hundredths(sent: GrowOut, variety: Variety, plans: [JarPlan]) -> Int {
  plans.sum(it => {
    if it.forecast.jar.label.variety == variety { expected_from(it.forecast, sent) } else { 0 }
  })
}

// Each sending's seeds, times the jar's best estimate for when they're sown.
spec fn expected_from(source: Forecast, sent: GrowOut) -> Int {
  source.jar.entries.sum(entry => {
    if entry.grow_out != sent.number { return 0 }
    entry.seeds() * source.when_sown(sent.season, entry.day).likely
  })
}

// It hasn't ended, its last day hasn't passed, and it should give the crop's fewest plants.
spec fn can_save(sent: GrowOut, variety: Variety, plans: [JarPlan], today: Date) -> Bool {
  sent.ending is none
    and today.year <= sent.season + (if sent.takes_two_years { 1 } else { 0 })
    and expected_hundredths(sent, variety, plans) >= variety.crop.plants * 100
}

pub fn all(library: Library, plans: [JarPlan], today: Date) -> List<Progress> {
  claim result.map(it => it.grow_out) == library.grow_outs
  claim every it in result {
    it.plants == expected_hundredths(it.grow_out, it.variety, plans) / 100
      and any main in library.jars {
        grow_out.is_main(main, it.grow_out, library.jars)
          and it.main_jar == main.number
          and it.variety == main.label.variety
      }
  }

  claim every it in result {
    it.variety == it.grow_out.main_jar(library.jars).label.variety
      and (it.grow_out.is_open() and not it.is_short and not it.is_overdue)
        == can_save(it.grow_out, it.variety, plans, today)
  }

  library.grow_outs.map(it => progress_of(it, library.jars, plans, today))
}

fn progress_of(sent: GrowOut, jars: [Jar], plans: [JarPlan], today: Date) -> Progress {
  claim result.grow_out == sent
  claim result.main_jar == sent.main_jar(jars).number
  claim result.variety == sent.main_jar(jars).label.variety
  claim result.plants == expected_hundredths(sent, result.variety, plans) / 100
  claim result.is_short == (result.plants < result.variety.crop.plants)
  claim result.is_overdue == (today.year > sent.due_year())

  main = sent.main_jar(jars)
  variety = main.label.variety
  own = plans.sum(it => {
    if it.forecast.jar.label.variety == variety { hundredths(sent, it.forecast) } else { 0 }
  })

  Progress {
    grow_out: sent,
    variety,
    main_jar: main.number,
    portions: jars.filter_map(it => {
      seeds = it.seeds_sent_to(sent.number)
      if seeds > 0 { Portion { jar: it.number, seeds } } else { none }
    }),
    first_sent: sent.days_sent(jars).min() else panic("a grow-out has no sending"),
    plants: own / 100,
    is_short: own / 100 < variety.crop.plants,
    is_overdue: today.year > sent.due_year(),
  }
}

fn hundredths(sent: GrowOut, from: Forecast) -> Int {
  claim result == expected_from(from, sent)

  from.jar.entries.sum(entry => {
    if entry.grow_out != sent.number { return 0 }
    entry.seeds() * from.when_sown(sent.season, entry.day).likely
  })
}

// The open grow-outs, by due date, then the day first sent, then grower.
pub fn still_open(all_of_them: [Progress]) -> List<Progress> {
  claim is_permutation(result, all_of_them.filter(it => it.grow_out.ending is none))

  all_of_them.filter(it => it.grow_out.is_open()).sorted_by(it => {
    (it.grow_out.due_year(), it.first_sent, crops.name_key(it.grow_out.grower))
  })
}

// The latest to end comes first, and on one day, the latest to be started.
pub fn ended(all_of_them: [Progress]) -> List<Progress> {
  claim is_permutation(result, all_of_them.filter(it => it.grow_out.ending is not none))

  all_of_them
    .filter(it => not it.grow_out.is_open())
    .sorted_by(it => {
      ending = it.grow_out.ending else panic("it's still open")
      ending.day()
    })
    .reversed()
}

pub fn is_with_grower(variety: Variety, open: [Progress]) -> Bool {
  open.any(it => it.variety == variety and not it.is_short and not it.is_overdue)
}

// No variety is with a grower because of a grow-out that's short, overdue or ended, and any other
// grow-out of it is enough.
pub proof fn with_grower_just_when_it_can_be_saved(
  variety: Variety,
  library: Library,
  plans: [JarPlan],
  today: Date,
) {
  claim if all(library, plans, today) returns found {
    if still_open(found) returns open {
      is_with_grower(variety, open) == any it in library.grow_outs {
        it.main_jar(library.jars).label.variety == variety and can_save(it, variety, plans, today)
      }
    }
  }
}
