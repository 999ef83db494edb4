expect [100, 99, 80, 50, 40, 39].map(rate => packet_size(20, rate)) == [20, 25, 25, 40, 50, 0]

// Each share as (held, test size, packets, packet size).
fn divided(stocks: [Stock]) -> List<(Int, Int, Int, Int)> {
  divide(stocks, 40, 20).map(it => (it.held, it.test_size, it.packets, it.packet_size))
}

test "one jar holds the reserve, then a test, and lends the rest" {
  stock = Stock { seeds: 300, likely: 80, cautious: 60, test_wanted: 20 }
  expect divided([stock]) == [(67, 20, 8, 25)]
}

test "the reserve spills into the second jar, and the third is free" {
  small = Stock { seeds: 30, likely: 90, cautious: 80 }
  large = Stock { seeds: 200, likely: 50, cautious: 25 }
  expect divided([small, large, large]) == [(30, 0, 0, 25), (64, 0, 3, 40), (0, 0, 5, 40)]
}

test "a variety that's short keeps every seed, even those that may be dead" {
  short = Stock { seeds: 49, likely: 90, cautious: 80, test_wanted: 10 }
  doubtful = Stock { seeds: 900, likely: 45, cautious: 0, test_wanted: 20 }
  expect divided([short, doubtful]) == [(49, 0, 0, 25), (900, 0, 0, 45)]
}

test "a test shrinks to fit beside the reserve, or isn't made" {
  sizes = [70, 69, 60, 59].map(seeds => {
    divided([Stock { seeds, likely: 90, cautious: 80, test_wanted: 20 }])[0].1
  })

  expect sizes == [20, 10, 10, 0]
}

// At 40%, the reserve takes 100 seeds.
test "a first test is sized as any other, until it has to use the reserve of a large enough jar" {
  sizes = [120, 119, 110, 109, 100, 99].map(seeds => {
    divided([Stock { seeds, likely: 90, cautious: 40, test_wanted: 20, is_counted: false }])[0].1
  })

  expect sizes == [20, 10, 10, 10, 10, 0]
}

test "weak seed isn't lent" {
  expect divided([Stock { seeds: 5000, likely: 39, cautious: 20 }]) == [(200, 0, 0, 0)]
}
