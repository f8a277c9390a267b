// Gathers what the samples showed, and keeps the shortest example of each finding.
import ./conflicts { Conflict, conflict_between, find_conflicts }
import ./exploring { Coverage, coverage }
import ./interactions { Interaction, Relation, find_interactions }
import ./loops { Loop, find_loops }
import ./meaning { MeaningBreak, find_breaks, is_true_break }
import ./rewriting { Pass, Trace }
import ./routes { all_routes }
import ./space { Space, origin }
import ./trials { Run }

pub type Findings<T: Key + Copy + Owned> {
  pub readonly coverage: List<Coverage> = [],
  used_passes: Set<Text> = Set(),
  // For each sample, which of the passes were seen to change it, or anything made from it.
  is_active: List<List<Bool>> = [],
  interaction_by_pair: Map<(Relation, Text, Text), Interaction<T>> = Map(),
  loop_by_pass: Map<Text, Loop<T>> = Map(),
  break_by_pass: Map<Text, MeaningBreak<T>> = Map(),
  conflict_by_pair: Map<(Text, Text), Conflict<T>> = Map(),
  samples_with_conflicts: Set<Int> = Set(),
  // A path to a final value for each sample, to compare later ones with.
  first_results: Map<Int, Trace<T>> = Map(),
}
  claim every pass, found in @break_by_pass { found.pass == pass }

pub fn Findings.new() -> Findings<T> { Findings {} }

// Takes in the space of the next sample, which can then be dropped.
pub fn Findings.add_sample(edit self, space: Space<T>, keeps_meaning: fn(T, T) -> Bool) {
  claim @coverage.size == old @coverage.size + 1
  claim every found: MeaningBreak<T> {
    if @has_break(found) and not (old self).has_break(found) {
      found.sample == old @coverage.size
        and is_true_break(space.passes, space.value(origin), found, keeps_meaning)
    }
  }

  sample = @coverage.size
  from_sample = all_routes(space, origin)
  @coverage.push(coverage(space, from_sample))
  @add_active_passes(space)

  for found in find_interactions(space, from_sample, sample) {
    key = (found.relation, found.first, found.second)
    keep_least(edit @interaction_by_pair, key, found, each => each.lead_in.steps.size)
  }

  for found in find_loops(space, from_sample, sample) { @add_loop(found) }
  for found in find_breaks(space, sample, keeps_meaning) { @add_break(found) }
  for found in find_conflicts(space, from_sample, sample) { @add_conflict(found) }
  for id in from_sample.nearest_first().filter(id => space.is_final(id)).first_items(2) {
    @add_result(sample, space.trace(origin, from_sample.path_to(id)))
  }
}

fn Findings.add_active_passes(edit self, space: Space<T>) {
  var is_active = List.filled(space.passes.size, false)
  for id in 0..space.size() {
    for move in space.moves(id) { is_active[move.pass] = true }
  }

  for at, pass in space.passes {
    if is_active[at] { @used_passes.add(pass.name) }
  }

  @is_active.push(is_active)
}

// False only if it's certain that this pass does nothing to the sample, whatever runs before it.
pub fn Findings.may_change(self, sample: Int, pass: Int) -> Bool {
  @is_active[sample][pass] or @coverage[sample] is not :complete
}

// Takes in the run of an order, which may have gone where a partial search didn't.
pub fn Findings.add_run(edit self, sample: Int, run: Run<T>, has_every_pass: Bool) {
  claim every found: MeaningBreak<T> {
    if @has_break(found) and not (old self).has_break(found) {
      run.ending is :broke_meaning
        and found.sample == sample
        and identical(found.trace, run.trace)
        and found.pass == run.trace.steps.last()?.pass
    }
  }

  if @coverage[sample] is :complete { return }
  trace = run.trace
  for step in trace.steps { @used_passes.add(step.pass) }
  match run.ending {
    // Where a shorter order settles, a pass that it left out might go on.
    :settled(_) => if has_every_pass { @add_result(sample, trace) }
    :looped(from) => {
      cycle = trace.part(from, trace.steps.size)
      @add_loop(Loop { sample, lead_in: trace.part(0, from), cycle })
    }
    :broke_meaning => {
      @add_break(MeaningBreak { pass: trace.steps[trace.steps.size - 1].pass, sample, trace })
    }
    :gave_up(_) => {}
  }
}

// Takes in a path to a final value. A sample that has two results is always reported, even if no
// one choice was found to decide between them.
fn Findings.add_result(edit self, sample: Int, trace: Trace<T>) {
  if @samples_with_conflicts.has(sample) { return }
  earlier = @first_results.get_or_insert(sample, trace)
  if conflict_between(sample, earlier, trace) is some(found) { @add_conflict(found) }
}

fn Findings.add_conflict(edit self, found: Conflict<T>) {
  @samples_with_conflicts.add(found.sample)
  pair = if found.first < found.second {
    (found.first, found.second)
  } else {
    (found.second, found.first)
  }

  keep_least(edit @conflict_by_pair, pair, found, conflict_rank)
}

fn conflict_rank<T: Key + Copy + Owned>(found: Conflict<T>) -> (Bool, Int, Int) {
  (not found.is_decisive, found.lead_in.steps.size, found.sample)
}

fn Findings.add_break(edit self, found: MeaningBreak<T>) {
  claim every other: MeaningBreak<T> {
    if @has_break(other) { (old self).has_break(other) or identical(other, found) }
  }

  keep_least(edit @break_by_pass, found.pass, found, break_rank)
}

fn break_rank<T: Key + Copy + Owned>(found: MeaningBreak<T>) -> (Int, Int) {
  (found.trace.steps.size, found.sample)
}

fn Findings.add_loop(edit self, found: Loop<T>) {
  for pass in found.cycle.passes() { keep_least(edit @loop_by_pass, pass, found, loop_rank) }
}

fn loop_rank<T: Key + Copy + Owned>(found: Loop<T>) -> (Int, Int, Int) {
  (found.cycle.steps.size, found.lead_in.steps.size, found.sample)
}

// Stores an example, unless the one that's there costs no more.
fn keep_least<K: Key + Copy + Owned, V: Copy + Owned, Cost: Ordered>(
  edit examples: Map<K, V>,
  key: K,
  example: V,
  cost: fn(V) -> Cost,
) {
  if examples.get(key) is some(kept) and cost(kept) <= cost(example) { return }
  examples[key] = example
}

pub fn Findings.idle_passes(self, passes: [Pass<T>]) -> List<Text> {
  passes.map(pass => pass.name).filter(name => not @used_passes.has(name))
}

pub fn Findings.interactions(self, relation: Relation) -> List<Interaction<T>> {
  @interaction_by_pair.values().filter(found => found.relation == relation)
}

// The loops, shortest first, and only one for each set of passes.
pub fn Findings.loops(self) -> List<Loop<T>> {
  var loop_by_passes = Map<List<Text>, Loop<T>>()
  for _, found in @loop_by_pass {
    passes = Set.of(found.cycle.passes()).keys().sorted()
    keep_least(edit loop_by_passes, passes, found, loop_rank)
  }

  loop_by_passes.values().sorted_by(loop_rank)
}

pub fn Findings.breaks(self) -> List<MeaningBreak<T>> {
  claim every found in result { @has_break(found) }

  @break_by_pass.values().sorted_by(break_rank)
}

pub fn Findings.conflicts(self) -> List<Conflict<T>> {
  @conflict_by_pair.values().sorted_by(conflict_rank)
}

pub spec fn Findings.has_break(self, found: MeaningBreak<T>) -> Bool {
  @break_by_pass.get(found.pass) is some(kept) and identical(kept, found)
}

pub spec fn Findings.has_true_breaks(
  self,
  passes: [Pass<T>],
  samples: [T],
  keeps_meaning: fn(T, T) -> Bool,
) -> Bool {
  every found: MeaningBreak<T> {
    if @has_break(found) {
      0 <= found.sample < samples.size
        and is_true_break(passes, samples[found.sample], found, keeps_meaning)
    }
  }
}
