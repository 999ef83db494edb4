import ../fixtures { date, label, today }

test "saved text is refused if two jars have one number" {
  var library = Library()
  _ = library.add(label(:pea, 2024), today)
  _ = library.add(label(:pea, 2024), today)
  text = json.encode(library)
  expect json.try_decode<Library>(text) == library
  expect json.try_decode<Library>(text.replace(`"number":2`, `"number":1`)) is none
}

// People keep their backups for years, so this text has every part of the format and mustn't
// change.
const backup = [
  `{"jars":[{"number":2,"label":{"variety":{"crop":"bean","name":"Borlotti"},`,
  `"harvest_year":2021,"first_count":600,"grower":"Walter"},"origin":"donated","entries":[`,
  `{"day":"2022-02-15","use":{"tested":{"sown":20,"outcome":{"sprouted":19}}}},`,
  `{"day":"2023-02-15","use":{"tested":{"sown":10,"outcome":"spoiled"}}},`,
  `{"day":"2024-02-15","use":{"lent":[4,25,"Ada"]}},`,
  `{"day":"2025-02-15","use":{"discarded":7}},`,
  `{"day":"2026-02-15","use":{"sent_to_regrow":[60,"Bo"]}}]},`,
  `{"number":5,"label":{"variety":{"crop":"bean","name":"Borlotti"},`,
  `"harvest_year":2026,"first_count":800,"grower":"Bo"},"origin":{"returned":[2,"2026-12-31"]},`,
  `"entries":[{"day":"2027-02-25","use":{"tested":{"sown":20,"outcome":"waiting"}}}]}],`,
  `"next_number":7}`,
].join("")

// The same library, as it's written now that it has grow-outs.
const backup_with_grow_outs = backup
  .replace(`[60,"Bo"]}`, `[60,"Bo"]},"grow_out":1`)
  .replace(
    `"next_number":7`,
    [
      `"next_number":7,"grow_outs":[{"number":1,"grower":"Bo","season":2026,`,
      `"takes_two_years":false,"ending":{"returned":[5,"2026-12-31"]}}],"next_grow_out":2`,
    ].join(""),
  )

test "a backup that was made in 2027 still opens, and is written back with only its grow-outs added" {
  library = json.decode<Library>(each(backup, backup_with_grow_outs))
  expect library.jars.map(shelved => (shelved.number, shelved.seeds())) == [(2, 403), (5, 780)]
  expect json.encode(library) == backup_with_grow_outs
}

test "a backup's failed grow-out still opens, and is written back the same" {
  text =
    backup_with_grow_outs.replace(`"returned":[5,"2026-12-31"]`, `"failed":["2026-07-01","Slugs"]`)
  library = json.decode<Library>(text)
  expect library.grow_outs[0].ending == some(:failed(date("2026-07-01"), "Slugs"))
  expect json.encode(library) == text
}

test "saved text is refused if a sending is in no grow-out, or a grow-out has no sending" {
  spare = `{"number":0,"grower":"Al","season":2026,"takes_two_years":false}`
  (from, to) = each(
    (`,"grow_out":1`, ""),
    (`"grow_out":1`, `"grow_out":0`),
    (`"grow_outs":[`, `"grow_outs":[` + spare + ","),
    (`"grow_outs":[`, `"grow_outs":[` + spare.replace(":0", ":1") + ","),
    (`"next_grow_out":2`, `"next_grow_out":1`),
  )

  expect json.try_decode<Library>(backup_with_grow_outs.replace(from, to)) is none
}
