// Divides a variety's seed into the reserve that's needed to regrow it, a few seeds for each jar's
// next test, and packets to lend.
//
// A count of seeds times a percentage is a number of seedlings in hundredths, which keeps all of
// this exact.
import ./crops { Plants }
import ./decline { Percent }
import ./jar { max_seeds }

// Below this rate, seedlings are feeble and regrowing them narrows the variety.
pub const least_strong_rate = 50

// Seed that's weaker than this would only disappoint a borrower.
pub const least_rate_to_lend = 40

pub const smallest_test = 10

// A first test may use the reserve of a jar with this many seeds, so it takes a tenth at most.
pub const least_seeds_to_risk = 100

pub type Count = Int where 0 <= it <= max_seeds
pub type Seedlings = Int where 1 <= it <= 1000

// `likely` sizes a jar's packets, and `cautious` is the rate that the reserve counts on.
pub data Stock {
  seeds: Count,
  likely: Percent,
  cautious: Percent,
  test_wanted: Count = 0,
  is_counted: Bool = true,
  may_lend: Bool = true,
}

pub data Share { stock: Stock, held: Count, test_size: Count, packet_size: Count, packets: Count }

// The seeds that would still be in the jar if every suggestion were followed.
pub fn Share.left(self) -> Int { @stock.seeds - @test_size - @packets * @packet_size }

// How many of the reserve's seeds would go if this many were taken from the jar.
pub fn Share.from_reserve(self, taken: Count) -> Int {
  // A form warns of just those loans and tests that would leave less than is held.
  claim (result > 0) == (@stock.seeds - taken < @held)

  max(0, taken - (@stock.seeds - @held))
}

pub fn Share.tests_reserve(self) -> Bool { @from_reserve(@test_size) > 0 }

// The seeds in a packet, counted in fives. It's 0 for seed that's too weak to lend.
pub fn packet_size(seedlings: Plants, rate: Percent) -> Count {
  claim (result == 0) == (rate < least_rate_to_lend)
  claim if result > 0 { (result - 5) * rate < seedlings * 100 <= result * rate }
  claim result % 5 == 0

  if rate < least_rate_to_lend { return 0 }
  (seedlings * 100).ceil_div(rate * 5) * 5
}

// What the counted jars have, in hundredths of a seedling.
pub spec fn counted_hundredths(stocks: [Stock]) -> Int {
  stocks.sum(stock => if stock.is_counted { stock.seeds * stock.cautious } else { 0 })
}

// A jar holds the fewest seeds that would make up what's missing, or else all that it has.
pub spec fn makes_up(share: Share, missing: Int) -> Bool {
  (held, rate) = (share.held, share.stock.cautious)
  (held == share.stock.seeds or held * rate >= missing)
    and (held == 0 or (held - 1) * rate < missing)
}

// The reserve is taken from the first jars, so the best should come first. An uncounted jar may be
// dead, so it holds its part, but the jars after it hold theirs as if it weren't there.
pub fn divide(stocks: [Stock], reserve: Seedlings, per_packet: Plants) -> List<Share> {
  spec held = result.sum(share => {
    if share.stock.is_counted { share.held * share.stock.cautious } else { 0 }
  })

  claim result.map(share => share.stock) == stocks
  claim every i, share in result {
    makes_up(share, reserve * 100 - counted_hundredths(stocks[..i]))
  }

  // The counted jars fill the reserve if they can, and never hold a whole seedling more than that.
  claim min(counted_hundredths(stocks), reserve * 100) <= held < (reserve + 1) * 100

  // A jar only has seed to spare once it and the counted jars have filled the reserve.
  claim every share in result {
    own = if share.stock.is_counted { 0 } else { share.held * share.stock.cautious }
    share.held == share.stock.seeds or held + own >= reserve * 100
  }

  // Every packet and test comes from seed that isn't held, except for a first test of ten seeds.
  claim every share in result {
    (given, spare) = (share.stock, share.stock.seeds - share.held)
    may_use_reserve = not given.is_counted and given.seeds >= 100 and spare < 10
    spare >= 0
      and (share.left() >= share.held
        or (may_use_reserve and share.test_size == 10 and share.packets == 0))
      and (share.test_size > 0)
        == (given.test_wanted > 0 and (spare >= min(given.test_wanted, 10) or may_use_reserve))
  }

  claim every share in result {
    share.packet_size == packet_size(per_packet, share.stock.likely)
  }

  // If a jar may be lent, so is every packet that the rest of its seed would fill.
  claim every share in result {
    if share.stock.may_lend and share.packet_size > 0 {
      share.left() - share.held < share.packet_size
    } else {
      share.packets == 0
    }
  }

  var shares = List<Share>(), missing = reserve * 100
  for stock in stocks {
    shares.push(share_out(stock, seeds_to_hold(stock, missing), per_packet))
    if stock.is_counted { missing -= stock.seeds * stock.cautious }
  }

  shares
}

fn seeds_to_hold(stock: Stock, missing: Int) -> Count {
  if missing <= 0 { return 0 }
  if stock.seeds * stock.cautious < missing { return stock.seeds }
  missing.ceil_div(stock.cautious)
}

fn share_out(stock: Stock, held: Count, per_packet: Plants) -> Share {
  spare = stock.seeds - held
  may_use_reserve = not stock.is_counted and stock.seeds >= least_seeds_to_risk
  test_size = if stock.test_wanted <= spare {
    stock.test_wanted
  } else if smallest_test <= spare or may_use_reserve {
    smallest_test
  } else {
    0
  }

  size = packet_size(per_packet, stock.likely)
  packets = if stock.may_lend and size > 0 and test_size <= spare {
    (spare - test_size) / size
  } else {
    0
  }

  Share { stock, held, test_size, packet_size: size, packets }
}
