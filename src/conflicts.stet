// Finds targets of two groupings that can each be reached, but not together.
//
// Two margins make a transport problem, in which weight flows from the groups of one to the groups
// of the other, through the records that they share. If the largest flow falls short, its minimum
// cut says which targets are to blame. The flow is in whole numbers, so it only proposes a
// conflict, and the real numbers then decide.

import graph { Network }
import math
import ./margin { Margin }
import ./problem { Problem }
import ./scaling { Range }
import ./shortfall { is_clearly_more }
import ./target { Target }

// While the categories of `limit` add up to their total, those of `wanted` can't get past `most`.
// `held_down` counts the records of `wanted` outside `limit` that a target of zero holds down.
pub data Conflict { wanted: Target, limit: Target, most: F64, held_down: Int }

// Returns the conflict between two margins, from whichever side takes fewer names to state.
// Each of their targets should be within reach by itself.
pub fn between(a: Margin, b: Margin, problem: Problem) -> Conflict? {
  proved require problem.is_well_formed()
  proved require a.has_members_below(problem.ranges.size), b.has_members_below(problem.ranges.size)

  [shortage(a, b, problem), shortage(b, a, problem)]
    .filter_map(found => found)
    .min_by(found => name_count(found.wanted) + name_count(found.limit))
}

fn name_count(target: Target) -> Int { target.categories.size + Int(target.includes_unanswered) }

// The records that are in one group of each margin, what they can weigh together, and which of them
// a target of zero holds down.
data Cell { row: Size, column: Size, reach: Range, held_down: List<Size> }

spec fn are_cells_of(cells: [Cell], rows: Margin, columns: Margin) -> Bool {
  every cell in cells {
    cell.row < rows.groups.size and cell.column < columns.groups.size
  }
}

fn shortage(rows: Margin, columns: Margin, problem: Problem) -> Conflict? {
  proved require rows.has_members_below(problem.ranges.size),
    columns.has_members_below(problem.ranges.size)
  proved require problem.is_well_formed()

  if columns.groups.is_empty() { return none }  // A conflict needs a category to be its limit.

  cells = cross(rows, columns, problem)
  is_cut_off = minimum_cut(rows, columns, cells)
  is_wanted = is_cut_off[..rows.groups.size]
  is_limit = is_cut_off[rows.groups.size..]
  wanted = try combined(rows, is_wanted)
  limit = try combined(columns, is_limit)

  // The wanted rows get at most all of the limiting columns, less what other rows have to take from
  // those, plus what they can find in other columns.
  elsewhere = cells.filter(cell => is_wanted[cell.row] and not is_limit[cell.column])
  taken = cells.filter(cell => is_limit[cell.column] and not is_wanted[cell.row])
  gain = math.exact_sum(elsewhere.map(cell => cell.reach.high))
  loss = math.exact_sum(taken.map(cell => cell.reach.low))
  if not is_clearly_more(wanted.total + loss, limit.total + gain) { return none }

  held_down = elsewhere.flat_map(cell => cell.held_down).size
  Conflict { wanted, limit, most: limit.total + gain - loss, held_down }
}

// Returns the sum of the chosen groups' targets, or none if no group is chosen.
fn combined(source: Margin, is_chosen: [Bool]) -> Target? {
  proved require is_chosen.size == source.groups.size

  var chosen = List<Target>()
  for index, group in source.groups {
    if is_chosen[index] { chosen.push(group.target) }
  }

  Target {
    grouping: (try chosen.first()).grouping,
    categories: chosen.flat_map(target => target.categories),
    total: math.exact_sum(chosen.map(target => target.total)),
    known_total: math.exact_sum(chosen.map(target => target.known_total)),
    includes_unanswered: chosen.any(target => target.includes_unanswered),
    makes_room_for_unanswered: chosen.any(target => target.makes_room_for_unanswered),
  }
}

fn cross(rows: Margin, columns: Margin, problem: Problem) -> List<Cell> {
  proved require rows.has_members_below(problem.ranges.size),
    columns.has_members_below(problem.ranges.size)
  proved require problem.is_well_formed(), columns.groups.size > 0

  claim are_cells_of(result, rows, columns)

  Problem { ranges, is_held_down_by_target, .. } = problem
  var column_of = List<Size>.filled(ranges.size, 0)
  for column, group in columns.groups {
    invariant column_of.size == ranges.size
      and every each in column_of { each < columns.groups.size }

    for record in group.members { column_of[record] = column }
  }

  var cells = List<Cell>()
  for row, group in rows.groups {
    invariant are_cells_of(cells, rows, columns)

    by_column = group.members.group_by(record => column_of[record])
    for column, members in by_column {
      held_down = members.filter(record => is_held_down_by_target[record])
      cells.push(Cell { row, column, reach: margin.reach_of(members, ranges), held_down })
    }
  }

  cells
}

// The grand total as a flow. It leaves room in a u32 for edges that nothing can fill.
const whole = 2e9

// Says, for each row and then each column, whether it's on the source's side of a minimum cut.
fn minimum_cut(rows: Margin, columns: Margin, cells: [Cell]) -> List<Bool> {
  proved require are_cells_of(cells, rows, columns)

  claim result.size == rows.groups.size + columns.groups.size

  first_column = rows.groups.size
  source = first_column + columns.groups.size
  sink = source + 1

  // Every record has its floor from the start, so only the weight above that has to flow.
  var unmet = (rows.groups + columns.groups).map(group => group.target.total)
  for cell in cells {
    unmet[cell.row] -= cell.reach.low
    unmet[first_column + cell.column] -= cell.reach.low
  }

  // Supply is rounded down and all else up, so that rounding alone never blocks a row.
  total = rows.grand_total
  var edges = List<(Int, Int)>(), capacities = List<u32>()
  for node, amount in unmet {
    units = amount / total * whole
    edges.push(if node < first_column { (source, node) } else { (node, sink) })
    capacities.push(capacity(if node < first_column { units.floor() } else { units.ceil() }))
  }

  for cell in cells {
    edges.push((cell.row, first_column + cell.column))
    capacities.push(capacity(((cell.reach.high - cell.reach.low) / total * whole).ceil()))
  }

  network = Network.from_edges(sink + 1, edges) else panic("there are at most 2^30 nodes and edges")
  network.max_flow(source, sink, capacities).is_source_side.first_items(source)
}

// A cell with no cap has infinite room, and rounding can take an unmet amount just below zero.
fn capacity(units: F64) -> u32 { u32(units.to_int_clamped(0, u32.max_value())) }
