import ./target { Target }

fn margin_of(members: [List<Size>]) -> Margin {
  target = Target { grouping: "any", categories: [], total: 1.0, known_total: 1.0 }
  Margin {
    groups: members.map(each => Group { target, members: each }),
    merges: [],
    grand_total: 1.0,
  }
}

// Only the last record tells these apart.
fn overlapping() -> List<Margin> { [margin_of([[0, 2], [1]]), margin_of([[0], [1, 2]])] }

const before: ByGroup = [[1.0, 1.0], [1.0, 1.0]]

test "solving takes no more passes as the groupings come nearer to repeating" {
  light = each(1e-2, 1e-4, 1e-6)
  margins = overlapping()
  response = Response {
    margins,
    record_rates: [1.0, 1.0, light],
    group_rates: by_group.zeros(margins),
  }

  // The first record has to gain 0.1, and the last one as much as it weighs.
  aims: ByGroup = [[1.1 + light, 1.0], [1.1, 1.0 + light]]
  (pulls, passes) = response.solve(before, aims, 1e-10, 100)
  sums = by_group.spread(margins, pulls, 3)
  expect passes <= 5
  expect sums[0].is_near(0.1, 1e-9) and sums[1].is_near(0.0, 1e-9) and sums[2].is_near(1.0, 1e-3)
  expect response.solve(before, aims, 1e-10, 1).1 == 1
}

test "a group's own rate moves a total that its records can't, and one with no rate isn't pulled" {
  margins = [margin_of([[0], []])]
  response = Response { margins, record_rates: [0.0], group_rates: [[0.5, 0.0]] }
  expect response.solve([[1.0, 0.0]], [[2.0, 0.0]], 1e-10, 100) == ([[2.0, 0.0]], 1)
}
