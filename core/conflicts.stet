// Finds the choices between two passes that lead to different final values.
import graph { Components }
import ./rewriting { Pass, Trace }
import ./rules { share_no_result, value_after }
import ./routes { Routes, all_routes, apart_routes_share_no_result, find_routes }
import ./space { Move, Space, origin }

// Two passes that both change one value, and the different results that they lead to.
pub data Conflict<T: Key + Copy + Owned> {
  first: Text,
  second: Text,
  sample: Int,
  // From the sample to the value that the passes compete for.
  lead_in: Trace<T>,
  // Each begins with its pass, and ends at a value that no pass changes.
  after_first: Trace<T>,
  after_second: Trace<T>,
  // Whether all that can follow both choices was seen, and no final value can be reached after
  // both by steps that keep meaning. If not, the result does depend on the order, but a later
  // choice may decide it.
  is_decisive: Bool,
}

// Returns, for each pair of passes, the nearest choice between them that's decisive, and the
// nearest that looks so as far as the search went. Then come the choices of where to leave a loop.
//
// It isn't enough that two choices can reach different ends. That's also true of two harmless
// passes that happen to run before a real conflict.
//
// `keeps_meaning` is only here for the claims, since the space has its answers already.
pub fn find_conflicts<T: Key + Copy + Owned>(
  space: Space<T>,
  from_sample: Routes,
  sample: Int,
  keeps_meaning: fn(T, T) -> Bool,
) -> List<Conflict<T>> {
  claim every found in result {
    if found.is_decisive and space.judges_by(keeps_meaning) {
      decides_result(space.passes, found, keeps_meaning)
    }
  }

  components = space.components()
  ends = reachable_ends(space, components)
  is_open = space.open_ended()
  var found = List<Conflict<T>>(), seen = Set<(Int, Int, Bool)>()
  for id in from_sample.nearest_first() {
    // At the edge of a search, harmless passes would seem to have no end in common.
    choices = space.moves(id).filter(move => {
      ends[move.to].size > 0 and (not is_open[move.to] or space.is_searched(move.to))
    })

    for at, first in choices {
      for second in choices[at + 1..] {
        key = (first.pass, second.pass, is_open[first.to] or is_open[second.to])
        if seen.has(key) or ends[first.to].has_any(ends[second.to]) { continue }
        seen.add(key)
        found.push(follow_both(space, from_sample, sample, first, second, keeps_meaning))
      }
    }
  }

  found + find_loop_choices(space, from_sample, sample, Outlook { components, ends, is_open })
}

// Where each value of a space can lead.
data Outlook { components: Components, ends: List<Frozen<Set<Int>>>, is_open: List<Bool> }

// Returns the choices between leaving a loop, and going on round it to a way out with other
// results. None is decisive, since staying in a loop rules nothing out.
fn find_loop_choices<T: Key + Copy + Owned>(
  space: Space<T>,
  from_sample: Routes,
  sample: Int,
  outlook: Outlook,
) -> List<Conflict<T>> {
  claim every found in result { not found.is_decisive }

  var found = List<Conflict<T>>(), tried = Set<(u32, Int)>(), seen = Set<(Int, Int)>()
  for id in from_sample.nearest_first() {
    component = outlook.components.labels[id]
    if outlook.components.members(component).size == 1 { continue }

    // A large loop can have thousands of ways out, so only each pass's nearest is tried.
    for way_out in outlook.ways_out(space, id) {
      if not tried.add((component, way_out.pass)) { continue }
      detour = outlook.path_to_other_results(space, way_out) else continue
      tried.add((component, detour[detour.size - 1].pass))
      if not seen.add((way_out.pass, detour[0].pass)) { continue }
      found.push(Conflict {
        first: space.passes[way_out.pass].name,
        second: space.passes[detour[0].pass].name,
        sample,
        lead_in: space.trace(origin, from_sample.path_to(id)),
        after_first: trace_to_end(space, [way_out], all_routes(space, way_out.to)),
        after_second: trace_to_end(space, detour, all_routes(space, detour[detour.size - 1].to)),
        is_decisive: false,
      })
    }
  }

  found
}

// The moves from a value that give up some of its ends, but not all, and were seen through.
fn Outlook.ways_out<T: Key + Copy + Owned>(self, space: Space<T>, id: Int) -> List<Move> {
  space.moves(id).filter(move => {
    not @is_open[move.to] and 0 < @ends[move.to].size < @ends[id].size
  })
}

// The shortest path round a loop and out of it, by a way that shares no end with `way_out`. Ends
// that another choice offers on the spot don't count, since that's a decisive conflict.
fn Outlook.path_to_other_results<T: Key + Copy + Owned>(
  self,
  space: Space<T>,
  way_out: Move,
) -> List<Move>? {
  on_the_spot = @ways_out(space, way_out.from)
  component = @components.labels[way_out.from]
  inside = find_routes(space, way_out.from, id => @components.labels[id] == component)
  for id in inside.nearest_first() {
    for other in @ways_out(space, id) {
      if @ends[other.to].has_any(@ends[way_out.to]) { continue }
      if on_the_spot.any(move => @ends[move.to] == @ends[other.to]) { continue }
      return inside.path_to(id) + [other]
    }
  }

  none
}

// For each value, the final values that it's known to lead to. Thousands of values may lead to the
// same thousands of ends, so a value shares its set with a later one wherever it can.
fn reachable_ends<T: Key + Copy + Owned>(
  space: Space<T>,
  components: Components,
) -> List<Frozen<Set<Int>>> {
  no_ends = Frozen.of(Set<Int>())
  var ends = List.filled(space.size(), no_ends)

  // A component comes after all those that it leads to, so theirs are ready.
  for component in 0..components.count {
    members = components.members(component)
    var reached = no_ends
    for id in members {
      if space.is_final(id) { reached = Frozen.of(Set.of([id])) }
      for move in space.moves(id) {
        onward = ends[move.to]
        if onward.has_all(reached) {
          reached = onward
        } else if not reached.has_all(onward) {
          reached.edit_value(all => all.add_all(onward))
        }
      }
    }

    for id in members { ends[id] = reached }
  }

  ends
}

// Spells out a choice, and judges it by the routes that lead on from its two sides.
fn follow_both<T: Key + Copy + Owned>(
  space: Space<T>,
  from_sample: Routes,
  sample: Int,
  first: Move,
  second: Move,
  keeps_meaning: fn(T, T) -> Bool,
) -> Conflict<T> {
  claim if result.is_decisive and space.judges_by(keeps_meaning) {
    decides_result(space.passes, result, keeps_meaning)
  }

  from_first = all_routes(space, first.to)
  from_second = all_routes(space, second.to)
  Conflict {
    first: space.passes[first.pass].name,
    second: space.passes[second.pass].name,
    sample,
    lead_in: space.trace(origin, from_sample.path_to(first.from)),
    after_first: trace_to_end(space, [first], from_first),
    after_second: trace_to_end(space, [second], from_second),
    is_decisive: surely_part(space, from_first, from_second, keeps_meaning),
  }
}

// Whether everything along both sets of routes was explored, and they share no final value.
fn surely_part<T: Key + Copy + Owned>(
  space: Space<T>,
  one: Routes,
  other: Routes,
  keeps_meaning: fn(T, T) -> Bool,
) -> Bool {
  spec has_all_routes = one.lies_in(space)
    and one.goes_wherever(space, _ => true)
    and other.lies_in(space)
    and other.goes_wherever(space, _ => true)
  claim if result and has_all_routes and space.judges_by(keeps_meaning) {
    share_no_result(
      space.passes,
      space.value(origin),
      space.value(one.start),
      space.value(other.start),
      keeps_meaning,
    )
  }

  if not one.nearest_first().all(id => space.is_explored(id)) { return false }
  if not other.nearest_first().all(id => space.is_explored(id)) { return false }
  if one.nearest_first().any(id => space.is_final(id) and other.reaches(id)) { return false }
  prove if has_all_routes and space.judges_by(keeps_meaning) {
    share_no_result(
      space.passes,
      space.value(origin),
      space.value(one.start),
      space.value(other.start),
      keeps_meaning,
    )
  } by {
    apart_routes_share_no_result(space, one, other, keeps_meaning)
  }

  true
}

// Spells out a path, and then the shortest of the routes `onward` from there to a final value.
fn trace_to_end<T: Key + Copy + Owned>(space: Space<T>, path: [Move], onward: Routes) -> Trace<T> {
  require not path.is_empty()
  claim value_after(result, 1) == space.value(path[0].to)

  end = onward.nearest_first().first_where(id => space.is_final(id))
    else panic("only choices that lead to a final value are compared")
  space.trace(path[0].from, path.list() + onward.path_to(end))
}

// Given two paths from a sample to final values, returns the choice at which they part, or none if
// they have the same result.
pub fn conflict_between<T: Key + Copy + Owned>(
  sample: Int,
  one: Trace<T>,
  other: Trace<T>,
) -> Conflict<T>? {
  if one.end() == other.end() { return none }

  // Neither path can be the beginning of the other, since nothing follows a final value.
  var common = 0
  while one.after(common + 1) == other.after(common + 1) { common += 1 }
  Conflict {
    first: one.steps[common].pass,
    second: other.steps[common].pass,
    sample,
    lead_in: one.part(0, common),
    after_first: one.part(common, one.steps.size),
    after_second: other.part(common, other.steps.size),
    is_decisive: false,
  }
}

// Whatever runs after the two passes, they can't lead to the same final value and keep meaning.
pub spec fn decides_result<T: Key + Copy + Owned>(
  passes: [Pass<T>],
  found: Conflict<T>,
  keeps_meaning: fn(T, T) -> Bool,
) -> Bool {
  share_no_result(
    passes,
    found.lead_in.start,
    value_after(found.after_first, 1),
    value_after(found.after_second, 1),
    keeps_meaning,
  )
}
