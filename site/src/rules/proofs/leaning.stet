// What a jar's fit doesn't depend on: anything in a log but its tests, and jars of other crops.
part of leaning

// The two differ in nothing that a fit reads.
pub spec fn are_tested_alike(a: Jar, b: Jar) -> Bool {
  a.number == b.number
    and a.label == b.label
    and a.origin == b.origin
    and identical(samples(a), samples(b))
    and identical(taught_by(a), taught_by(b))
}

pub proof fn only_tests_change_a_fit(a: Jar, shelf: [Jar], b: Jar, other_shelf: [Jar]) {
  require are_tested_alike(a, b) and shelf.size == other_shelf.size <= Size.max_items()
  require every i, it in shelf { are_tested_alike(it, other_shelf[i]) }
  claim identical(fit_among(a, shelf), fit_among(b, other_shelf))

  only_tests_change_lessons(a, shelf, b, other_shelf)
}

proof fn only_tests_change_lessons(a: Jar, shelf: [Jar], b: Jar, other_shelf: [Jar]) {
  require are_tested_alike(a, b) and shelf.size == other_shelf.size <= Size.max_items()
  require every i, it in shelf { are_tested_alike(it, other_shelf[i]) }
  claim identical(teachers(a, shelf).map(taught_by), teachers(b, other_shelf).map(taught_by))

  if shelf.size > 0 {
    only_tests_change_lessons(a, shelf[1..], b, other_shelf[1..])
  }
}

pub proof fn other_crops_change_no_fit(fitted: Jar, jars: [Jar]) {
  require jars.size <= Size.max_items()

  spec same_crop = jars.filter(it => it.label.variety.crop == fitted.label.variety.crop)
  claim identical(fit_among(fitted, same_crop), fit_among(fitted, jars))

  prove identical(teachers(fitted, same_crop), teachers(fitted, jars))
}
