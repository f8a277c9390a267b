// Finds the choices between two passes that lead to different final values.
import ./rewriting { Pass, Trace }
import ./rules { share_no_result, value_after }
import ./routes { Routes, all_routes, apart_routes_share_no_result }
import ./space { Move, Space, origin }

// Two passes that both change one value, and the different results that they lead to.
pub data Conflict<T: Key + Copy + Owned> {
  first: Text,
  second: Text,
  sample: Int,
  // From the sample to the value that the passes compete for.
  lead_in: Trace<T>,
  // Each begins with its pass, and ends at a value that no pass changes.
  after_first: Trace<T>,
  after_second: Trace<T>,
  // Whether all that can follow both choices was seen, and no final value can be reached after
  // both. If not, the result does depend on the order, but a later choice may decide it.
  is_decisive: Bool,
}

// Returns, for each pair of passes, the nearest choice between them that's decisive, and the
// nearest that looks so as far as the search went.
//
// It isn't enough that two choices can reach different ends. That's also true of two harmless
// passes that happen to run before a real conflict.
pub fn find_conflicts<T: Key + Copy + Owned>(
  space: Space<T>,
  from_sample: Routes,
  sample: Int,
) -> List<Conflict<T>> {
  claim every found in result {
    if found.is_decisive { decides_result(space.passes, found) }
  }

  ends = reachable_ends(space)
  is_open = space.open_ended()
  var found = List<Conflict<T>>(), seen = Set<(Int, Int, Bool)>()
  for id in from_sample.nearest_first() {
    // At the edge of a search, harmless passes would seem to have no end in common.
    choices = space.moves(id).filter(move => {
      ends[move.to].size > 0 and (not is_open[move.to] or space.is_searched(move.to))
    })

    for at, first in choices {
      for second in choices[at + 1..] {
        key = (first.pass, second.pass, is_open[first.to] or is_open[second.to])
        if seen.has(key) or ends[first.to].has_any(ends[second.to]) { continue }
        seen.add(key)
        found.push(follow_both(space, from_sample, sample, first, second))
      }
    }
  }

  found
}

// For each value, the final values that it's known to lead to. Thousands of values may lead to the
// same thousands of ends, so a value shares its set with a later one wherever it can.
fn reachable_ends<T: Key + Copy + Owned>(space: Space<T>) -> List<Frozen<Set<Int>>> {
  components = space.components()
  no_ends = Frozen.of(Set<Int>())
  var ends = List.filled(space.size(), no_ends)

  // A component comes after all those that it leads to, so theirs are ready.
  for component in 0..components.count {
    members = components.members(component)
    var reached = no_ends
    for id in members {
      if space.is_final(id) { reached = Frozen.of(Set.of([id])) }
      for move in space.moves(id) {
        onward = ends[move.to]
        if onward.has_all(reached) {
          reached = onward
        } else if not reached.has_all(onward) {
          reached.edit_value(all => all.add_all(onward))
        }
      }
    }

    for id in members { ends[id] = reached }
  }

  ends
}

// Spells out a choice, and judges it by the routes that lead on from its two sides.
fn follow_both<T: Key + Copy + Owned>(
  space: Space<T>,
  from_sample: Routes,
  sample: Int,
  first: Move,
  second: Move,
) -> Conflict<T> {
  claim if result.is_decisive { decides_result(space.passes, result) }

  from_first = all_routes(space, first.to)
  from_second = all_routes(space, second.to)
  Conflict {
    first: space.passes[first.pass].name,
    second: space.passes[second.pass].name,
    sample,
    lead_in: space.trace(origin, from_sample.path_to(first.from)),
    after_first: trace_to_end(space, first, from_first),
    after_second: trace_to_end(space, second, from_second),
    is_decisive: surely_part(space, from_first, from_second),
  }
}

// Whether everything along both sets of routes was explored, and they share no final value.
fn surely_part<T: Key + Copy + Owned>(space: Space<T>, one: Routes, other: Routes) -> Bool {
  proved require one.lies_in(space) and one.goes_wherever(space, _ => true)
  proved require other.lies_in(space) and other.goes_wherever(space, _ => true)
  claim if result {
    share_no_result(space.passes, space.value(one.start), space.value(other.start))
  }

  if not one.nearest_first().all(id => space.is_explored(id)) { return false }
  if not other.nearest_first().all(id => space.is_explored(id)) { return false }
  if one.nearest_first().any(id => space.is_final(id) and other.reaches(id)) { return false }
  proof apart_routes_share_no_result(space, one, other)
  true
}

fn trace_to_end<T: Key + Copy + Owned>(space: Space<T>, choice: Move, onward: Routes) -> Trace<T> {
  claim value_after(result, 1) == space.value(choice.to)

  end = onward.nearest_first().first_where(id => space.is_final(id))
    else panic("only choices that lead to a final value are compared")
  space.trace(choice.from, [choice].list() + onward.path_to(end))
}

// Given two paths from a sample to final values, returns the choice at which they part, or none if
// they have the same result.
pub fn conflict_between<T: Key + Copy + Owned>(
  sample: Int,
  one: Trace<T>,
  other: Trace<T>,
) -> Conflict<T>? {
  if one.end() == other.end() { return none }

  // Neither path can be the beginning of the other, since nothing follows a final value.
  var common = 0
  while one.after(common + 1) == other.after(common + 1) { common += 1 }
  Conflict {
    first: one.steps[common].pass,
    second: other.steps[common].pass,
    sample,
    lead_in: one.part(0, common),
    after_first: one.part(common, one.steps.size),
    after_second: other.part(common, other.steps.size),
    is_decisive: false,
  }
}

// Whatever runs after the two passes, they can't lead to the same final value.
pub spec fn decides_result<T: Key + Copy + Owned>(passes: [Pass<T>], found: Conflict<T>) -> Bool {
  share_no_result(passes, value_after(found.after_first, 1), value_after(found.after_second, 1))
}
