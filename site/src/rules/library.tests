// What the tests of the library's parts share.
import ./fixtures { date, label, today }

// Jar 1 is of 2018. Jar 2 was grown from it in 2020, and jars 3 and 4 from that in 2025 and 2023.
fn three_generations() -> Library {
  var library = Library()
  _ = library.add(label(:bean, 2018), today)
  harvest = Harvest { parent: 1, year: 2020, seeds: 500, grower: "" }
  _ = library.take_back(harvest, today)
  _ = library.take_back(Harvest { ..harvest, parent: 2, year: 2025 }, date("2026-12-31"))
  _ = library.take_back(Harvest { ..harvest, parent: 2, year: 2023 }, today)
  library
}
