// A target, as the caller sees it in a gap or an obstacle.

// A total for the weights to meet, and the records that it covers.
pub data Target {
  grouping: Text,
  // There are several if they were merged, and none if the target is just for the unanswered.
  categories: List<Text>,
  // What's fitted. It's the known total, unless the grouping has unanswered records or the weights
  // are to average 1.
  total: F64,
  // The sum of the caller's totals for the categories.
  known_total: F64,
  // Only a conflict has targets that cover both categories and the unanswered.
  includes_unanswered: Bool = false,
  // Whether `total` was made smaller to leave the unanswered their share.
  makes_room_for_unanswered: Bool = false,
}

// A positive total never rounds to zero, which would count as met even with no records.
internal fn Target.scale_to(edit self, total: F64) {
  if @known_total == 0.0 { return }
  @total = if total > 0.0 { total } else { 5e-324 }
}

Target is Shown {
  fn text(self) -> Text {
    var names = @categories.map(name => "'{name}'")
    if @includes_unanswered { names.push("unanswered") }
    "{@grouping} {names.join(" + ")}"
  }
}
