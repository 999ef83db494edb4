// Decides whose tests each jar's fit may lean on. If every jar of a crop counted, good tests on
// returned seed would lift the curve of the old jar that it came from. proofs/returned_seed.stet
// proves that they never do.
import ./decline { Fit, Lesson, Sample }
import ./jar { Jar }
import ./seasons

part proofs/leaning

pub fn samples(of: Jar) -> List<Sample> {
  of.counted_towels().map(towel => {
    age = seasons.age_on(towel.day, of.label.harvest_year)
    Sample { day: towel.day, age, sown: towel.sown, sprouted: towel.sprouted }
  })
}

// A test in a seed's first year shows how well it was harvested, and not how its crop keeps. So
// other jars don't hear of it.
pub fn shared_samples(of: Jar) -> List<Sample> { samples(of).filter(sample => sample.age >= 1.0) }

pub fn leans_on(leaner: Jar, other: Jar) -> Bool {
  (mine, theirs) = (leaner.label, other.label)
  is_same_crop = if mine.variety.crop == :other {
    mine.variety == theirs.variety
  } else {
    mine.variety.crop == theirs.variety.crop
  }

  came_first = theirs.harvest_year < mine.harvest_year and other.number < leaner.number
  is_same_crop and other.number != leaner.number and (other.origin is :donated or came_first)
}

// A proof can't look inside code that may panic, so claims use this in place of `lesson_of`.
spec fn taught_by(teacher: Jar) -> Lesson {
  decline.lesson(teacher.label.variety.crop, shared_samples(teacher))
}

fn lesson_of(teacher: Jar) -> Lesson {
  claim identical(result, taught_by(teacher))

  decline.lesson(teacher.label.variety.crop, shared_samples(teacher))
}

pub spec fn teachers(leaner: Jar, jars: [Jar]) -> [Jar] {
  jars.filter(other => leans_on(leaner, other))
}

// A fit depends on nothing but the jar's own tests and its teachers' lessons.
pub spec fn fit_among(fitted: Jar, jars: [Jar]) -> Fit {
  require jars.size <= Size.max_items()

  decline.fit(fitted.label.variety.crop, samples(fitted), teachers(fitted, jars).map(taught_by))
}

pub fn fit_one(fitted: Jar, jars: [Jar]) -> Fit {
  claim identical(result, fit_among(fitted, jars))

  lessons = jars.filter(other => leans_on(fitted, other)).map(lesson_of)
  decline.fit(fitted.label.variety.crop, samples(fitted), lessons)
}

// Fits every jar. Each one's lesson is worked out once, however many jars lean on it.
pub fn fit_all(jars: [Jar]) -> List<Fit> {
  claim identical(result, jars.map(fitted => fit_among(fitted, jars)))

  lessons = jars.map(lesson_of)
  jars.map(fitted => {
    decline.fit(fitted.label.variety.crop, samples(fitted), lessons_for(fitted, jars, lessons))
  })
}

fn lessons_for(leaner: Jar, jars: [Jar], lessons: [Lesson]) -> List<Lesson> {
  proved require identical(lessons, jars.map(taught_by))
  claim identical(result, teachers(leaner, jars).map(taught_by))

  var chosen = List<Lesson>()
  for i, other in jars {
    if leans_on(leaner, other) { chosen.push(lessons[i]) }
  }

  chosen
}

// The jars that have tests for this one to lean on.
pub fn tested_kin(leaner: Jar, jars: [Jar]) -> List<Jar> {
  claim identical(
    result,
    teachers(leaner, jars).filter(other => not shared_samples(other).is_empty()),
  )

  jars.filter(other => leans_on(leaner, other) and not shared_samples(other).is_empty())
}

// The fit that a jar would have with no tests of its own.
pub fn fit_from_kin(fitted: Jar, kin: [Jar]) -> Fit {
  decline.fit(fitted.label.variety.crop, [], kin.map(lesson_of))
}
