// The reasons that targets can't be reached, and how each is worded. diagnosis.stet finds them.

import ./target { Target }

pub type Obstacle =
  // The target is positive, no record with any weight counts toward it, and no fallback gave it
  // one.
  | no_records(target: Target)
  // Its records can't weigh more than `most`. That's because of the caps, or because `pinned` of
  // them are held down to their floors by a target of zero in another grouping.
  | too_high(target: Target, most: F64, pinned: Int)
  // The floors keep its records from weighing less than `least`.
  | too_low(target: Target, least: F64)
  // Two groupings disagree about the records that they share. While the categories of `limit` add
  // up to their total, those of `wanted` can't weigh more than `most`. Of their records outside
  // `limit`, `pinned` are held down by a target of zero.
  | conflict(wanted: Target, limit: Target, most: F64, pinned: Int)
  // Several groupings can't be matched together, though no simpler obstacle was found. This has the
  // target that the fit had to push hardest in each. Unless it's the unanswered's, it's the first
  // to consider merging.
  | tangle(hardest: List<Target>)

Obstacle is Shown {
  fn text(self) -> Text {
    match self {
      :no_records(target) => "{needs(target)}, but has no records"
      :too_high(target, most, 0) => "{needs(target)}, but the caps allow at most {tidy(most)}"
      :too_high(target, most, held_down) =>
        "{needs(target)}, but can reach at most {tidy(most)}{held_down_clause(held_down)}"
      :too_low(target, least) =>
        "{needs(target)}, but the caps allow no less than {tidy(least)}{unanswered_clause(self)}"
      :conflict(wanted, limit, most, held_down) =>
        "{needs(wanted)}, but can reach at most {tidy(most)} "
          + "while {limit} totals {amount_of(limit)}{held_down_clause(held_down)}"
          + unanswered_clause(self)
      :tangle(hardest) =>
        "the totals for {groupings_of(hardest)} can't all be met together{unanswered_clause(self)}"
          + "; the hardest to reach are {hardest.map(each => "{each}").join(", ")}"
    }
  }
}

fn needs(target: Target) -> Text { "{target} needs {amount_of(target)}" }

// The caller wouldn't recognize a scaled target, so it comes with its known total.
fn amount_of(target: Target) -> Text {
  (total, known) = (tidy(target.total), tidy(target.known_total))
  if target.categories.is_empty() or (total == known and not target.includes_unanswered) {
    "{total}"
  } else if target.includes_unanswered {
    "{total}, for the unanswered and a known total of {known}"
  } else {
    "{total}, of a known total of {known}"
  }
}

// The caller's own totals may have nothing wrong with them, so an obstacle names the groupings in
// which the unanswered play a part.
fn unanswered_clause(obstacle: Obstacle) -> Text {
  (lead, blamed) = match obstacle {
    :no_records(_) | :too_high(..) => return ""
    :too_low(target, _) => ("; ", [target].filter(each => each.makes_room_for_unanswered))
    :conflict(wanted, limit, _, _) =>
      ("; ", [wanted, limit].filter(each => each.makes_room_for_unanswered))
    // A tangle takes in all of each grouping's targets, and not just the one that it names.
    :tangle(hardest) => (
      " while ",
      hardest.filter(each => each.makes_room_for_unanswered or each.includes_unanswered),
    )
  }

  if blamed.is_empty() { return "" }
  "{lead}the unanswered in {groupings_of(blamed)} keep their share"
}

fn groupings_of(targets: [Target]) -> Text { targets.map(each => each.grouping).join(", ") }

fn held_down_clause(count: Int) -> Text {
  if count == 0 { "" } else { ", as a target of zero holds down {count} of its records" }
}

// Rounds to 12 digits, which hides the noise of a sum, and still shows any shortfall that's
// reported.
fn tidy(amount: F64) -> F64 {
  (digits, exponent) = amount.decimal_digits() else return amount
  extra = "{digits.abs()}".size - 12
  if extra <= 0 { return amount }
  unit = 10.pow(extra)
  F64.from_decimal((digits + unit / 2) / unit, exponent + extra)
}
