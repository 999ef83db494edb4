// Returned seed never makes an old jar look younger. The first claim here is that promise, and the
// lemmas below it are only steps.
part of plan

// The promise. If two shelves differ only in returned seed, an old jar has the same forecast in the
// plans of both, and the same kin on its chart. So however much of that seed is shelved, tested,
// corrected or removed, the old jar's rates and the day of its next test won't move.
pub proof fn returned_seed_changes_no_old_jar(
  shelf: [Jar],
  other_shelf: [Jar],
  today: Date,
  day: Date,
  season: Int,
) {
  claim every plan in all(shelf, today) {
    every other_plan in all(other_shelf, today) {
      every here in plan.jars {
        every there in other_plan.jars {
          (a, b) = (here.forecast, there.forecast)
          if a.jar == b.jar and differ_in_returned_seed(a.jar, shelf, other_shelf) {
            identical(a, b)
              and a.now() == b.now()
              and a.on(day) == b.on(day)
              and a.in_season(season) == b.in_season(season)
              and identical(
                leaning.tested_kin(a.jar, shelf),
                leaning.tested_kin(a.jar, other_shelf),
              )
          }
        }
      }
    }
  } by {
    old_jar_keeps_its_fit(here.forecast.jar, shelf, other_shelf)
  }
}

// The shelves are the same, apart from returned seed that the jar is old beside.
spec fn differ_in_returned_seed(aged: Jar, shelf: [Jar], other_shelf: [Jar]) -> Bool {
  identical(without_returned_seed(aged, shelf), without_returned_seed(aged, other_shelf))
}

// A jar is old beside returned seed if it was on the shelf first, or wasn't harvested later.
spec fn without_returned_seed(aged: Jar, jars: [Jar]) -> [Jar] {
  jars.filter(other => {
    is_newer = other.number > aged.number or other.label.harvest_year >= aged.label.harvest_year
    not (other.origin is :returned(_, _) and is_newer)
  })
}

// A step into the promise: it applies to a shelf with and without any one such jar, whatever that
// jar's log says.
pub proof fn one_return_is_such_a_difference(
  aged: Jar,
  before: [Jar],
  returned: Jar,
  after: [Jar],
) {
  require returned.origin is :returned(_, _)
  require aged.number < returned.number or aged.label.harvest_year <= returned.label.harvest_year
  claim differ_in_returned_seed(aged, before + [returned] + after, before + after)
}

// A step: the fit and the kin come from the old jar's teachers alone.
proof fn old_jar_keeps_its_fit(aged: Jar, shelf: [Jar], other_shelf: [Jar]) {
  require differ_in_returned_seed(aged, shelf, other_shelf)
  claim identical(leaning.fit_among(aged, shelf), leaning.fit_among(aged, other_shelf))
  claim identical(leaning.tested_kin(aged, shelf), leaning.tested_kin(aged, other_shelf))

  returned_seed_is_no_teacher(aged, shelf)        // The teachers are among what the shelves share,
  returned_seed_is_no_teacher(aged, other_shelf)  // and that goes for both.
}

// A step: none of those teachers is such seed.
proof fn returned_seed_is_no_teacher(aged: Jar, jars: [Jar]) {
  claim identical(
    leaning.teachers(aged, jars),
    leaning.teachers(aged, without_returned_seed(aged, jars)),
  )
}
