import ./model

// Takes each seller's shares and minimum.
fn sold(offered: [(Int, Int)], limit: Int) -> List<Int> {
  allocate(offered.map(((shares, minimum)) => Supply { shares, minimum }), limit)
}

test "everyone sells in full if there's room, and otherwise in proportion" {
  expect sold([], 10) == []
  expect sold([(30, 0), (70, 70)], 100) == [30, 70]
  expect sold([(100, 0), (300, 0)], 100) == [25, 75]
  expect sold([(100, 0), (300, 0)], 0) == [0, 0]
}

test "odd shares go to the largest remainders, and then to the earlier seller" {
  expect sold([(10, 0), (20, 0)], 10) == [3, 7]
  expect sold([(10, 0), (10, 0), (10, 0)], 10) == [4, 3, 3]
}

test "an offer whose minimum fails is dropped, and the others get its place" {
  expect sold([(100, 50), (100, 0)], 100) == [50, 50]
  expect sold([(100, 51), (100, 0)], 100) == [0, 100]
  expect sold([(5, 6), (5, 0)], 100) == [0, 5]
}

test "of two all-or-nothing offers that don't both fit, the earlier sells" {
  expect sold([(100, 100), (100, 100)], 150) == [100, 0]
}

test "a dropped offer comes back once a larger one has gone too" {
  expect sold([(1_000, 900), (40, 40), (50, 0)], 100) == [0, 40, 50]
}

test "the largest offers are told apart by one share" {
  most = 1_000_000_000
  expect sold([(most, most - 1), (most - 1, most - 2)], most) == [0, most - 1]
}

test "every small case agrees with dropping and reconsidering one at a time" {
  var choices = List<(Int, Int)>()
  for shares in [0, 1, 3, 4] {
    for minimum in 0..=4 { choices.push((shares, minimum)) }
  }

  limit = each(0..=12)
  for a in choices {
    for b in choices {
      for c in choices {
        expect sold([a, b, c], limit) == model.sales([a, b, c], limit)
      }
    }
  }
}

type Few = Int where 0 <= it <= 40

test "longer lists agree with it too" (offered: List<(Few, Few)>, limit: u8) {
  pairs = offered.map(((shares, minimum)) => (Int(shares), Int(minimum)))
  expect sold(pairs, limit) == model.sales(pairs, limit)
}
