import ./fixtures { counted, date, jar_of, label, today }

test "each kind of entry takes its own number of seeds" {
  var jar = jar_of(1, label(:bean, 2024, seeds: 500))
  jar.log(counted("2025-02-01", 7, sown: 10), today)
  expect jar.seeds() == 490
  jar.log(Entry { day: today, use: :lent(3, 25, "Ada") }, today)
  expect jar.seeds() == 415
  jar.log(Entry { day: today, use: :sent_to_regrow(40, "Bo") }, today)
  expect jar.seeds() == 375
  jar.log(Entry { day: today, use: :discarded(375) }, today)
  expect jar.seeds() == 0
}

test "an entry needs enough seed and a day that's possible" {
  var jar = jar_of(1, label(:bean, 2024, seeds: 19))
  expect jar.log(counted("2025-02-01", 7), today) fails Refusal.too_few_seeds(19)
  expect jar.log(counted("2027-03-02", 7, sown: 10), today) fails Refusal.in_the_future
  expect jar.log(counted("2023-12-31", 7, sown: 10), today) fails Refusal.before_harvest
  expect jar.seeds() == 19
}

test "erasing one of two equal entries leaves the other" {
  entry = counted("2025-02-01", 7)
  var jar = jar_of(1, label(:bean, 2024), [entry, entry])
  jar.erase(entry)
  expect jar.entries == [entry] and jar.seeds() == 480
}

test "a corrected label can't contradict the log" {
  var jar = jar_of(1, label(:bean, 2024), [counted("2025-02-01", 7)])
  expect jar.relabel(label(:bean, 2024, seeds: 19)) fails Refusal.already_used(20)
  expect jar.relabel(label(:bean, 2026)) fails Refusal.harvest_after_entry(date("2025-02-01"))
  jar.relabel(label(:pea, 2025, seeds: 20))
  expect jar.seeds() == 0
}

test "saved text is refused if its jar is overdrawn, or a towel sprouted more than was sown" {
  text = json.encode(jar_of(1, label(:bean, 2024, seeds: 500), [counted("2025-02-01", 17)]))
  expect json.try_decode<Jar>(text)?.seeds() == 480
  expect json.try_decode<Jar>(text.replace("500", "19")) is none
  expect json.try_decode<Jar>(text.replace("17", "21")) is none
}

fn poured_in(seeds: Seeds) -> Entry { Entry { day: today, use: :poured_in(seeds, 2) } }

fn discarded(seeds: Seeds) -> Entry { Entry { day: today, use: :discarded(seeds) } }

test "seed that's poured in can be used, and then can't be taken back or corrected away" {
  var jar = jar_of(1, label(:bean, 2024, seeds: 200), [poured_in(130), discarded(270)])
  expect jar.seeds() == 60
  expect jar.erase(poured_in(130)) fails Refusal.too_few_seeds(60)
  expect jar.relabel(label(:bean, 2024, seeds: 139)) fails Refusal.used_beyond_pours(140)
  jar.relabel(label(:bean, 2024, seeds: 140))
  expect jar.seeds() == 0
}

test "no entry, erasure or correction takes a jar past a million seeds" {
  var jar = jar_of(1, label(:bean, 2024, seeds: 600_000), [discarded(1), poured_in(400_001)])
  too_many = Refusal.too_many_seeds(1, 1_000_001)
  expect jar.log(poured_in(1), today) fails too_many
  expect jar.erase(discarded(1)) fails too_many
  expect jar.relabel(label(:bean, 2024, seeds: 600_001)) fails too_many
  expect jar.seeds() == 1_000_000

  text = json.encode(jar)
  expect json.try_decode<Jar>(text) == jar
  expect json.try_decode<Jar>(text.replace("400001", "400002")) is none
}

test "only a test is refused for being before a pour, and the refusal gives the latest one's day" {
  first = Entry { ..poured_in(5), day: date("2027-01-01") }
  var jar = jar_of(1, label(:bean, 2024), [poured_in(130), first])
  expect jar.log(counted(each("2026-12-31", "2027-02-28"), 7), today) fails Refusal.before_pour(
    today
  )
  expect jar.log(Entry { day: date("2026-12-31"), use: :lent(1, 25, "") }, today) succeeds
}
