// Weights a small survey to a town of 1,000 people, and then tries again with a cap that's too
// tight.

import raking { Caps, Fallback, Fit, Grouping, Options, Record }

fn main() {
  records = [
    Record { categories: ["18-39", "north"] },
    Record { categories: ["18-39", "south"] },
    Record { categories: ["40-64", "north"], weight: 2.0 },
    Record { categories: ["40-64", "north"] },
    Record { categories: ["40-64", "south"] },
    Record { categories: ["65-79", "north"] },
    Record { categories: ["65-79", "south"] },
    Record { categories: ["80+", "south"], weight: 0.0 },
  ]

  age = Grouping {
    name: "age",
    totals: [("18-39", 380.0), ("40-64", 400.0), ("65-79", 170.0), ("80+", 50.0)],
    fallbacks: [Fallback { from: "80+", into: "65-79" }],
  }

  region = Grouping { name: "region", totals: [("north", 550.0), ("south", 450.0)] }
  groupings = [age, region]

  for max_weight in [195.0, 180.0] {
    Console.print("With no weight over {max_weight}:")
    match raking.rake(records, groupings, Options { caps: Caps { max_weight } }) {
      :matched(fit) => print_fit(fit)
      :unreachable(_, obstacles) => for obstacle in obstacles { Console.print("  {obstacle}") }
      :unconverged(fit) => Console.print("  no match after {fit.rounds} rounds")
    }
  }
}

fn print_fit(fit: Fit) {
  for merge in fit.merges { Console.print("  {merge}") }
  for gap in fit.gaps {
    Console.print("  {gap.target} has {gap.achieved.to_fixed(1)} of {gap.target.total}")
  }

  Console.print("  weights: {fit.weights.map(weight => weight.to_fixed(1)).join(" ")}")
  Console.print("  effective sample size: {fit.effective_sample_size.to_fixed(2)}")
}
