fn item(uncapped: F64, low: F64 = 0.0, high: F64 = F64.infinity()) -> Item {
  Item { uncapped, range: Range { low, high } }
}

fn scaled(items: [Item], total: F64) -> List<F64> {
  factor = factor_for(items, total)
  items.map(each => each.at(factor))
}

expect scaled([], 5.0).is_empty()
expect scaled([item(1.0), item(3.0)], 8.0) == [2.0, 6.0]

test "what a capped item can't take goes to the others" {
  expect scaled([item(1.0), item(2.0, high: 7.0), item(5.0, high: 6.0)], 17.0) == [4.0, 7.0, 6.0]
  expect scaled([item(8.0, low: 3.0), item(8.0)], 4.0) == [3.0, 1.0]
}

test "the factor is found when every item starts at an end of its range" {
  expect scaled([item(0.25, 1.0, 4.0), item(64.0, 1.0, 4.0)], 7.0) == [3.0, 4.0]
}

test "a total that's out of reach leaves every item at that end" {
  items = [item(1.0, 0.5, 2.0), item(1e-200, 0.0, 3.0)]
  expect scaled(items, 100.0) == [2.0, 3.0]
  expect scaled(items, 0.25)[0] == 0.5 and scaled(items, 0.25)[1] < 1e-300
}

test "the factor is found even if a sum overflows" {
  expect scaled([item(1e308), item(1e308)], 2e10).all(value => value.is_near(1e10, 1e-3))
}

type Small = Int where 0 <= it <= 8

test "the total is met whenever the ranges allow it" (rows: [(i8, Small, Small)], quarters: u8) {
  items = rows.map(((power, low, room)) => item(F64(1).ldexp(power), F64(low), F64(low + room)))
  total = F64(quarters) / 4.0
  nearest = total.clamp(items.sum(each => each.range.low), items.sum(each => each.range.high))
  expect scaled(items, total).sum().is_near(nearest, 1e-11)
}
