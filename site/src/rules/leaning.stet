// Decides whose tests each jar's fit may lean on. If every jar of a crop counted, good tests on
// returned seed would lift the curve of the old jar that it came from.
import ./decline { Fit, Lesson, Sample }
import ./jar { Entry, Jar }
import ./seasons

pub fn samples(of: Jar) -> List<Sample> {
  of.counted_towels().map(towel => {
    age = seasons.age_on(towel.day, of.label.harvest_year)
    Sample { day: towel.day, age, sown: towel.sown, sprouted: towel.sprouted }
  })
}

// A test in a seed's first year shows how well it was harvested, and not how its crop keeps. So
// other jars don't hear of it.
pub fn shared_samples(of: Jar) -> List<Sample> { samples(of).filter(sample => sample.age >= 1.0) }

pub fn leans_on(leaner: Jar, other: Jar) -> Bool {
  (mine, theirs) = (leaner.label, other.label)
  is_same_crop = if mine.variety.crop == :other {
    mine.variety == theirs.variety
  } else {
    mine.variety.crop == theirs.variety.crop
  }

  came_first = theirs.harvest_year < mine.harvest_year and other.number < leaner.number
  is_same_crop and other.number != leaner.number and (other.origin is :donated or came_first)
}

// A proof can't look inside code that may panic, so claims use this in place of `lesson_of`.
spec fn taught_by(teacher: Jar) -> Lesson {
  decline.lesson(teacher.label.variety.crop, shared_samples(teacher))
}

fn lesson_of(teacher: Jar) -> Lesson {
  claim identical(result, taught_by(teacher))

  decline.lesson(teacher.label.variety.crop, shared_samples(teacher))
}

spec fn teachers(leaner: Jar, jars: [Jar]) -> [Jar] {
  jars.filter(other => leans_on(leaner, other))
}

// A fit depends on nothing but the jar's own tests and its teachers' lessons.
pub spec fn fit_among(fitted: Jar, jars: [Jar]) -> Fit {
  require jars.size <= Size.max_items()

  decline.fit(fitted.label.variety.crop, samples(fitted), teachers(fitted, jars).map(taught_by))
}

pub fn fit_one(fitted: Jar, jars: [Jar]) -> Fit {
  claim identical(result, fit_among(fitted, jars))

  lessons = jars.filter(other => leans_on(fitted, other)).map(lesson_of)
  decline.fit(fitted.label.variety.crop, samples(fitted), lessons)
}

// Fits every jar. Each one's lesson is worked out once, however many jars lean on it.
pub fn fit_all(jars: [Jar]) -> List<Fit> {
  claim identical(result, jars.map(fitted => fit_among(fitted, jars)))

  lessons = jars.map(lesson_of)
  jars.map(fitted => {
    decline.fit(fitted.label.variety.crop, samples(fitted), lessons_for(fitted, jars, lessons))
  })
}

fn lessons_for(leaner: Jar, jars: [Jar], lessons: [Lesson]) -> List<Lesson> {
  proved require identical(lessons, jars.map(taught_by))
  claim identical(result, teachers(leaner, jars).map(taught_by))

  var chosen = List<Lesson>()
  for i, other in jars {
    if leans_on(leaner, other) { chosen.push(lessons[i]) }
  }

  chosen
}

// Whatever is logged for returned seed, an old jar has the teachers that it would have without that
// seed, and so the same fit. A jar is old if it was on the shelf first, or wasn't harvested later.
pub proof fn returned_seed_changes_no_old_jar(aged: Jar, before: [Jar], fresh: Jar, after: [Jar]) {
  require fresh.origin is :returned(_, _)
  require aged.number < fresh.number or aged.label.harvest_year <= fresh.label.harvest_year
  claim identical(teachers(aged, before + [fresh] + after), teachers(aged, before + after))
  claim identical(
    without_fresh_seed(aged, before + [fresh] + after),
    without_fresh_seed(aged, before + after),
  )
}

// The shelf without any of the returned seed that the jar is old beside.
spec fn without_fresh_seed(aged: Jar, jars: [Jar]) -> [Jar] {
  jars.filter(other => {
    is_newer = other.number > aged.number or other.label.harvest_year >= aged.label.harvest_year
    not (other.origin is :returned(_, _) and is_newer)
  })
}

// The shelves are the same, apart from such seed.
pub spec fn differ_in_fresh_seed(aged: Jar, shelf: [Jar], other_shelf: [Jar]) -> Bool {
  identical(without_fresh_seed(aged, shelf), without_fresh_seed(aged, other_shelf))
}

// However many such jars there are, an old jar has the same fit, and the same kin on its chart.
pub proof fn fresh_seed_changes_no_fit(aged: Jar, shelf: [Jar], other_shelf: [Jar]) {
  require differ_in_fresh_seed(aged, shelf, other_shelf)
  claim identical(fit_among(aged, shelf), fit_among(aged, other_shelf))
  claim identical(tested_kin(aged, shelf), tested_kin(aged, other_shelf))

  fresh_seed_teaches_nothing(aged, shelf)        // The teachers are among what the shelves share,
  fresh_seed_teaches_nothing(aged, other_shelf)  // and that goes for both.
}

proof fn fresh_seed_teaches_nothing(aged: Jar, jars: [Jar]) {
  claim identical(teachers(aged, jars), teachers(aged, without_fresh_seed(aged, jars)))
}

// The two differ in nothing that a fit reads.
pub spec fn are_tested_alike(a: Jar, b: Jar) -> Bool {
  a.number == b.number
    and a.label == b.label
    and a.origin == b.origin
    and identical(samples(a), samples(b))
    and identical(taught_by(a), taught_by(b))
}

pub proof fn only_tests_change_a_fit(a: Jar, shelf: [Jar], b: Jar, other_shelf: [Jar]) {
  require are_tested_alike(a, b) and shelf.size == other_shelf.size <= Size.max_items()
  require every i, it in shelf { are_tested_alike(it, other_shelf[i]) }
  claim identical(fit_among(a, shelf), fit_among(b, other_shelf))

  only_tests_change_lessons(a, shelf, b, other_shelf)
}

proof fn only_tests_change_lessons(a: Jar, shelf: [Jar], b: Jar, other_shelf: [Jar]) {
  require are_tested_alike(a, b) and shelf.size == other_shelf.size <= Size.max_items()
  require every i, it in shelf { are_tested_alike(it, other_shelf[i]) }
  claim identical(teachers(a, shelf).map(taught_by), teachers(b, other_shelf).map(taught_by))

  if shelf.size > 0 {
    only_tests_change_lessons(a, shelf[1..], b, other_shelf[1..])
  }
}

pub proof fn other_crops_change_no_fit(fitted: Jar, jars: [Jar]) {
  require jars.size <= Size.max_items()

  spec same_crop = jars.filter(it => it.label.variety.crop == fitted.label.variety.crop)
  claim identical(fit_among(fitted, same_crop), fit_among(fitted, jars))

  prove identical(teachers(fitted, same_crop), teachers(fitted, jars))
}

// The jars that have tests for this one to lean on.
pub fn tested_kin(leaner: Jar, jars: [Jar]) -> List<Jar> {
  claim identical(
    result,
    teachers(leaner, jars).filter(other => not shared_samples(other).is_empty()),
  )

  jars.filter(other => leans_on(leaner, other) and not shared_samples(other).is_empty())
}

// The fit that a jar would have with no tests of its own.
pub fn fit_from_kin(fitted: Jar, kin: [Jar]) -> Fit {
  decline.fit(fitted.label.variety.crop, [], kin.map(lesson_of))
}
