// Divides a variety's seed into the reserve that's needed to regrow it, a few seeds for each jar's
// next test, and packets to lend.
//
// A count of seeds times a percentage is a number of seedlings in hundredths, which keeps all of
// this exact.
import ./crops { Plants }
import ./decline { Percent }
import ./jar { max_seeds }

// Below this rate, seedlings are feeble and regrowing them narrows the variety.
pub const least_strong_rate = 50

// Seed that's weaker than this would only disappoint a borrower.
pub const least_rate_to_lend = 40

pub const smallest_test = 10

pub type Count = Int where 0 <= it <= max_seeds
pub type Seedlings = Int where 1 <= it <= 1000

// `likely` sizes a jar's packets, and `cautious` is the rate that the reserve counts on.
pub data Stock { seeds: Count, likely: Percent, cautious: Percent, test_wanted: Count = 0 }

pub data Share { stock: Stock, held: Count, test_size: Count, packet_size: Count, packets: Count }

// The seeds that would still be in the jar if every suggestion were followed.
pub fn Share.left(self) -> Int { @stock.seeds - @test_size - @packets * @packet_size }

// How many of the reserve's seeds would go if this many were taken from the jar.
pub fn Share.from_reserve(self, taken: Count) -> Int {
  // A form warns of just those loans and tests that would leave less than is held.
  claim (result > 0) == (@stock.seeds - taken < @held)

  max(0, taken - (@stock.seeds - @held))
}

// The seeds in a packet, counted in fives. It's 0 for seed that's too weak to lend.
pub fn packet_size(seedlings: Plants, rate: Percent) -> Count {
  claim (result == 0) == (rate < least_rate_to_lend)
  claim if result > 0 { (result - 5) * rate < seedlings * 100 <= result * rate }
  claim result % 5 == 0

  if rate < least_rate_to_lend { return 0 }
  (seedlings * 100).ceil_div(rate * 5) * 5
}

// The reserve is taken from the first jars, so the best should come first.
pub fn divide(
  stocks: [Stock],
  reserve: Seedlings,
  per_packet: Plants,
  is_lending: Bool = true,
) -> List<Share> {
  spec in_stock = stocks.sum(stock => stock.seeds * stock.cautious)
  spec held = result.sum(share => share.held * share.stock.cautious)
  claim result.map(share => share.stock) == stocks

  // The reserve is full if there's enough seed, and is never a whole seedling more than that.
  claim min(in_stock, reserve * 100) <= held < (reserve + 1) * 100

  // Every packet and test comes from seed that isn't held.
  claim every share in result {
    share.left() >= share.held and share.packet_size == packet_size(per_packet, share.stock.likely)
  }

  // If the variety is being lent, so is every packet that the rest of its seed would fill.
  claim every share in result {
    if is_lending and share.packet_size > 0 {
      share.left() - share.held < share.packet_size
    } else {
      share.packets == 0
    }
  }

  // Following every suggestion at once leaves enough to regrow the variety. If there wasn't enough
  // to begin with, not one seed is given up.
  claim if in_stock >= reserve * 100 {
    result.sum(share => share.left() * share.stock.cautious) >= reserve * 100
  } else {
    every share in result { share.left() == share.stock.seeds }
  }

  var shares = List<Share>(), missing = reserve * 100
  for stock in stocks {
    share = share_out(stock, seeds_to_hold(stock, missing), per_packet, is_lending)
    missing -= share.held * stock.cautious
    shares.push(share)
  }

  shares
}

fn seeds_to_hold(stock: Stock, missing: Int) -> Count {
  if missing <= 0 { return 0 }
  if stock.seeds * stock.cautious < missing { return stock.seeds }
  missing.ceil_div(stock.cautious)
}

fn share_out(stock: Stock, held: Count, per_packet: Plants, is_lending: Bool) -> Share {
  spare = stock.seeds - held
  test_size = if stock.test_wanted <= spare {
    stock.test_wanted
  } else if smallest_test <= spare {
    smallest_test
  } else {
    0
  }

  size = packet_size(per_packet, stock.likely)
  packets = if is_lending and size > 0 { (spare - test_size) / size } else { 0 }
  Share { stock, held, test_size, packet_size: size, packets }
}
