expect effective_sample_size([]) == 0.0
expect effective_sample_size([0.0, 0.0]) == 0.0
expect effective_sample_size([1.0, 1.0, 0.0, 2.0]) == 16.0 / 6.0
expect effective_sample_size([1.0, 0.9999999999999999, 0.0]) == 2.0
expect effective_sample_size([1.0, 1e-6]).is_near(1.000002, 1e-9)

test "equal weights count in full, however large or small they are" {
  weight = each(5e-324, 0.1, 7.0, F64.max_value())
  expect effective_sample_size([weight, weight, weight]) == 3.0
}

fn gap(total: F64, achieved: F64) -> Gap {
  target = Target { grouping: "age", categories: ["old"], total, known_total: total }
  Gap { target, achieved, records: 1 }
}

test "the tolerance is a share of the target" {
  expect gap(200.0, 198.0).difference() == -2.0
  expect gap(200.0, each(198.0, 200.0, 202.0)).is_within(0.01)
  expect not gap(200.0, each(197.9, 202.1, F64.nan())).is_within(0.01)
  expect gap(0.0, 0.0).is_within(0.0) and not gap(0.0, 1e-300).is_within(0.5)
}
