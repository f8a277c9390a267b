// Finds sequences of passes that lead back to the value that they started from, and decides which
// of them a report lists.
import ./examples { keep_least }
import ./identity { PassSet }
import ./interactions { Interaction }
import ./rewriting { Trace }
import ./routes { Routes, find_routes }
import ./rules { uses_pass }
import ./space { Space, origin }

pub data Loop<T: Key + Copy + Owned> {
  sample: Int,
  // From the sample to the value where the loop starts.
  lead_in: Trace<T>,
  // One or more changes, which end at exactly the value that they start from.
  cycle: Trace<T>,
}

// The passes in the loop itself, without those on the way to it.
pub fn looping_passes<T: Key + Copy + Owned>(found: Loop<T>) -> PassSet {
  claim every name: Text { result.has(name) == uses_pass(found.cycle, name) }

  PassSet.of(found.cycle.passes())
}

// Returns enough loops to include every pass that's part of any. Listing them all could take
// exponential time, and most would just be others in combination.
pub fn find_loops<T: Key + Copy + Owned>(
  space: Space<T>,
  from_sample: Routes,
  sample: Int,
) -> List<Loop<T>> {
  // A move is part of a loop exactly when both of its ends are in one component.
  component = space.components().labels

  var found = List<Loop<T>>(), seen_passes = Set<Int>()
  for id in from_sample.nearest_first() {
    for move in space.moves(id) {
      if component[move.to] != component[id] or not seen_passes.add(move.pass) { continue }
      way_back = find_routes(space, move.to, other => component[other] == component[id]).path_to(id)
      found.push(Loop {
        sample,
        lead_in: space.trace(origin, from_sample.path_to(id)),
        cycle: space.trace(id, [move].list() + way_back),
      })
    }
  }

  found
}

// A report lists one loop for each of these sets of passes:
// - For each sample and pass, those of the shortest loop that was found there with that pass. Each
//   sample is judged alone, so that one can't hide another's loop.
// - Those of each undoing.
pub type LoopList<T: Key + Copy + Owned> {
  shortest: Map<(Int, Text), Shortest> = Map(),
  undoings: Set<PassSet> = Set(),
  // The best example of each set that has qualified, even if a shorter loop has since replaced it.
  examples: Map<PassSet, Loop<T>> = Map(),
}

data Shortest { passes: Frozen<PassSet>, rank: (Int, Int, Int) }

pub fn LoopList.new() -> LoopList<T> { LoopList {} }

pub fn LoopList.add(edit self, found: Loop<T>) {
  entry = Shortest { passes: Frozen.of(looping_passes(found)), rank: loop_rank(found) }
  for pass in found.cycle.passes() {
    key = (found.sample, pass)
    if @shortest.get(key) is some(kept) and kept.rank <= entry.rank { continue }
    @shortest[key] = entry
    keep_least(edit @examples, entry.passes, found, loop_rank)
  }
}

// Takes in an undoing, once its sample's loops have been added. Its passes are always listed, but
// it's only offered as their example if that sample doesn't list them already.
pub fn LoopList.add_undoing(edit self, found: Interaction<T>) {
  passes = PassSet.of([found.first, found.second])
  @undoings.add(passes)
  is_listed_already = [found.first, found.second].any(pass => {
    @shortest[(found.sample, pass)].passes.value == passes
  })

  if is_listed_already { return }
  example = Loop { sample: found.sample, lead_in: found.lead_in, cycle: found.trace }
  keep_least(edit @examples, passes, example, loop_rank)
}

// Whether this pass was seen to loop in any sample.
pub fn LoopList.has_pass(self, pass: Str) -> Bool { @examples.any((passes, _) => passes.has(pass)) }

// The loops for the report, shortest first.
pub fn LoopList.listed(self) -> List<Loop<T>> {
  var sets = Set<PassSet>()
  for _, entry in @shortest { sets.add(entry.passes) }
  sets.add_all(@undoings)
  sets.map(passes => @examples[passes]).sorted_by(loop_rank)
}

fn loop_rank<T: Key + Copy + Owned>(found: Loop<T>) -> (Int, Int, Int) {
  (found.cycle.steps.size, found.lead_in.steps.size, found.sample)
}
