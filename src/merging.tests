// A grouping of the categories a to d. `fallbacks` is written as "ab bc".
fn letters(fallbacks: Str, min_records: Int = 1, totals: [F64] = [1.0; 4]) -> Grouping {
  Grouping {
    name: "letter",
    totals: List.filled_by(4, i => (Text("abcd"[i..i + 1]), totals[i])),
    fallbacks: fallbacks.words().map(pair => Fallback { from: pair[..1], into: pair[1..] }),
    min_records,
  }
}

fn used(result: Plan) -> Text {
  result.merges.map(merge => merge.from + merge.into).join(" ")
}

test "only a thin category is merged, and by its first fallback" {
  result = plan(letters("ab dc da"), [1, 1, 1, 0])
  expect result.sets == [[0], [1], [2, 3]] and used(result) == "dc"
  expect "{result.merges[0]}" == "letter 'd' had 0 records, and was merged with 'c'"
}

test "a category that's still thin goes on along the list" {
  result = plan(letters("ab ac cd", 5), [2, 2, 1, 9])
  expect result.sets == [[0, 1, 2], [3]] and used(result) == "ab ac"
  expect result.merges.map(merge => merge.records) == [2, 4]
}

test "a category joins whatever its fallback has been merged with" {
  expect plan(letters("bd ab"), [0, 0, 1, 1]).sets == [[0, 1, 3], [2]]
}

test "a thin category with no fallback stays as it is" {
  expect plan(letters("ba", 5), [1, 9, 0, 9]).sets == [[0], [1], [2], [3]]
}

test "circles and repeats in the list merge nothing twice" {
  result = plan(letters("aa ab ba ab bc ca"), [0, 0, 0, 1])
  expect result.sets == [[0, 1, 2], [3]] and used(result) == "ab bc"
}

test "an empty category with a target of zero is merged only once it's given something" {
  grouping = letters("bc ab", totals: [1.0, 0.0, 1.0, 1.0])
  expect used(plan(grouping, [1, 0, 1, 1])) == ""
  expect used(plan(grouping, [0, 0, 1, 1])) == "ab bc"
}

expect plan(letters(each("ax", "xa")), [1, 1, 1, 1]) fails :unknown_fallback("letter", "x")
