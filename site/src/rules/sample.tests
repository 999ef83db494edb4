import ./fixtures { date }

test "the sample can be built on every day of the year" {
  for day in date("2028-01-01").through(date("2028-12-31")) { expect as_of(day).jars.size == 16 }
}
