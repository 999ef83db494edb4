import ../fixtures { counted, date, jar_of, label, today }

test "a towel is counted once, and takes no more seed then" {
  towel = Towel { sown: 20, outcome: :waiting }
  var jar = jar_of(1, label(:bean, 2024), [Entry { day: today, use: :tested(towel) }])
  jar.settle(today, towel, :sprouted(13))
  expect jar.entries == [counted("2027-03-01", 13)] and jar.seeds() == 480
  expect jar.settle(today, towel, :sprouted(2)) fails Refusal.no_such_entry
}

test "a count goes on one towel, of its own day and size" {
  (small, large) = (Towel { sown: 10, outcome: :waiting }, Towel { sown: 20, outcome: :waiting })
  earlier = Entry { day: date("2027-02-20"), use: :tested(large) }
  (smaller, twin) = (Entry { day: today, use: :tested(small) }, Entry { ..earlier, day: today })
  var jar = jar_of(1, label(:bean, 2024), [earlier, smaller, twin, twin])
  jar.settle(today, large, :sprouted(13))
  expect jar.entries == [earlier, smaller, counted("2027-03-01", 13), twin]
}
