// Gathers what the searches and runs showed, and keeps the best example of each finding.
import ./activity { Activity }
import ./conflicts { Conflict, conflict_between, decides_result, find_conflicts }
import ./examples { keep_least }
import ./exploring { Coverage, coverage }
import ./identity { PassPair }
import ./interactions { Interaction, Relation, find_interactions }
import ./loops { Loop, LoopList, find_loops }
import ./meaning { MeaningBreak, find_breaks, is_true_break }
import ./rewriting { Pass, Trace }
import ./routes { Routes, all_routes, end_is_reached, pass_without_moves_is_idle }
import ./rules { has_one_result, is_idle, is_path_to_end, last_value }
import ./space { Space, has_each_value_once, origin }
import ./trials { Run }

part proofs/evidence

pub type Evidence<T: Key + Copy + Owned> {
  pub readonly coverage: List<Coverage> = [],
  pub readonly activity: Activity,
  interaction_by_pair: Map<(Relation, Text, Text), Interaction<T>> = Map(),
  pub readonly loops: LoopList<T> = LoopList.new(),
  break_by_pass: Map<Text, MeaningBreak<T>> = Map(),
  conflict_by_pair: Map<PassPair, Conflict<T>> = Map(),
  samples_with_conflicts: Set<Int> = Set(),
  // A path to a final value for each sample, to compare later ones with.
  first_results: Map<Int, Trace<T>> = Map(),
}
  claim every pass, found in @break_by_pass { found.pass == pass }
  claim @samples_with_conflicts.size == 0 or @conflict_by_pair.size > 0

pub fn Evidence.new(passes: [Pass<T>]) -> Evidence<T> {
  Evidence { activity: Activity.new(passes) }
}

// Takes in the space of the next sample, which can then be dropped.
pub fn Evidence.add_sample(edit self, space: Space<T>, keeps_meaning: fn(T, T) -> Bool) {
  spec is_judged = space.judges_by(keeps_meaning)
  spec was_true = is_judged and (old self).has_true_verdicts(space.passes, keeps_meaning)

  claim @coverage.size == old @coverage.size + 1 and (old @coverage).is_prefix_of(@coverage)
  claim @includes(old self)
  claim if was_true { @has_true_verdicts(space.passes, keeps_meaning) }
  claim if is_judged
      and @coverage[old @coverage.size] == :complete
      and keeps_meaning(space.value(origin), space.value(origin)) {
    @misses_nothing_in(space.passes, space.value(origin), keeps_meaning)
  }

  claim every found: MeaningBreak<T> {
    if is_judged and @has_break(found) and not (old self).has_break(found) {
      found.sample == old @coverage.size
        and is_true_break(space.passes, space.value(origin), found, keeps_meaning)
    }
  }

  sample = @coverage.size
  from_sample = all_routes(space, origin)
  @coverage.push(coverage(space, from_sample))
  @activity.add_sample(space)

  for found in find_loops(space, from_sample, sample) { @loops.add(found) }
  for found in find_interactions(space, from_sample, sample) {
    key = (found.relation, found.first, found.second)
    keep_least(edit @interaction_by_pair, key, found, each => each.lead_in.steps.size)
    if found.relation == :undoes { @loops.add_undoing(found) }
  }

  @add_breaks(find_breaks(space, from_sample, sample, keeps_meaning))
  for found in find_conflicts(space, from_sample, sample, keeps_meaning) {
    invariant if was_true { @has_true_verdicts(space.passes, keeps_meaning) }

    @add_conflict(found)
  }

  @add_ends(sample, space, from_sample, keeps_meaning)

  prove every name: Text {
    if is_judged and space.is_complete() and not @activity.has_seen_work(name) {
      is_idle(space.passes, space.value(origin), name, keeps_meaning)
    }
  } by {
    pass_without_moves_is_idle(space, from_sample, name, keeps_meaning)
  }
}

// Takes in the two nearest final values, which is enough to show that a sample has more than one.
fn Evidence.add_ends(
  edit self,
  sample: Int,
  space: Space<T>,
  from_sample: Routes,
  keeps_meaning: fn(T, T) -> Bool,
) {
  spec is_exhaustive = from_sample.start == origin
    and from_sample.is_exhaustive(space)
    and space.judges_by(keeps_meaning)
  claim if old @conflict_by_pair.size > 0 { @conflict_by_pair.size > 0 }
  claim @has_no_new_verdict(old self)
  claim if is_exhaustive {
    @conflict_by_pair.size > 0 or has_one_result(space.passes, space.value(origin), keeps_meaning)
  }

  ends = from_sample.nearest_first().filter(id => space.is_final(id))
  for done, id in ends.first_items(2) {
    invariant @has_no_new_verdict(old self)
    invariant if old @conflict_by_pair.size > 0 { @conflict_by_pair.size > 0 }
    invariant if from_sample.start == origin {
      every earlier in ends[..done] { @accounts_for_end(sample, space.value(earlier)) }
    }

    @add_result(sample, space.trace(origin, from_sample.path_to(id)))
  }

  prove every trace: Trace<T> {
    if is_exhaustive
        and is_path_to_end(
          space.passes,
          space.value(origin),
          space.value(origin),
          trace,
          keeps_meaning,
        ) {
      any id in ends { space.value(id) == last_value(trace) }
    }
  } by {
    end_is_reached(space, from_sample, trace, keeps_meaning)
  }

  prove if ends.size >= 2 { space.value(ends[0]) != space.value(ends[1]) } by {
    has_each_value_once(space, ends[0], ends[1])
  }
}

// The order without those passes that are certain to do nothing to this sample, whatever runs
// before them and keeps its meaning.
pub fn Evidence.relevant_passes(self, sample: Int, order: [Int]) -> List<Int> {
  if @coverage[sample] is :complete { @activity.working_in(sample, order) } else { order }
}

// Takes in the run of an order, which may have gone where a partial search didn't. Where it
// settles, that value is only final if the passes that the order lacks leave it alone too.
pub fn Evidence.add_run(edit self, sample: Int, run: Run<T>, others_leave_alone: fn(T) -> Bool) {
  claim @has_no_new_verdict(old self)
  claim @includes(old self)
  claim every found: MeaningBreak<T> {
    if @has_break(found) and not (old self).has_break(found) {
      run.ending is :broke_meaning
        and found.sample == sample
        and identical(found.trace, run.trace)
        and found.pass == run.trace.steps.last()?.pass
    }
  }

  if @coverage[sample] is :complete { return }
  trace = run.trace
  @activity.add_trace(sample, trace)
  match run.ending {
    :settled(_) => if others_leave_alone(trace.end()) { @add_result(sample, trace) }
    :looped(from) => {
      cycle = trace.part(from, trace.steps.size)
      @loops.add(Loop { sample, lead_in: trace.part(0, from), cycle })
    }
    :broke_meaning => {
      @add_break(MeaningBreak { pass: trace.steps[trace.steps.size - 1].pass, sample, trace })
    }
    :gave_up(_) => {}
  }
}

// Takes in a path to a final value. A sample that has two results is always reported, even if no
// one choice was found to decide between them.
fn Evidence.add_result(edit self, sample: Int, trace: Trace<T>) {
  claim @has_no_new_verdict(old self)
  claim if old @conflict_by_pair.size > 0 { @conflict_by_pair.size > 0 }
  claim @accounts_for_end(sample, last_value(trace))
  claim every end: T {
    if (old self).accounts_for_end(sample, end) { @accounts_for_end(sample, end) }
  }

  if @samples_with_conflicts.has(sample) { return }
  earlier = @first_results.get_or_insert(sample, trace)
  if conflict_between(sample, earlier, trace) is some(found) { @add_conflict(found) }
}

fn Evidence.add_conflict(edit self, found: Conflict<T>) {
  claim @conflict_by_pair.size > 0
  claim every pair, kept in @conflict_by_pair {
    identical(kept, found) or identical((old @conflict_by_pair).get(pair), kept)
  }

  @samples_with_conflicts.add(found.sample)
  keep_least(edit @conflict_by_pair, PassPair.of(found.first, found.second), found, conflict_rank)
}

fn conflict_rank<T: Key + Copy + Owned>(found: Conflict<T>) -> (Bool, Int, Int) {
  (not found.is_decisive, found.lead_in.steps.size, found.sample)
}

fn Evidence.add_breaks(edit self, breaks: [MeaningBreak<T>]) {
  claim every pass, _ in old @break_by_pass { @break_by_pass.has(pass) }
  claim every found in breaks { @break_by_pass.has(found.pass) }
  claim every other: MeaningBreak<T> {
    if @has_break(other) {
      (old self).has_break(other) or any found in breaks { identical(other, found) }
    }
  }

  for found in breaks { @add_break(found) }
}

fn Evidence.add_break(edit self, found: MeaningBreak<T>) {
  claim every pass: Text {
    @break_by_pass.has(pass) == ((old @break_by_pass).has(pass) or pass == found.pass)
  }

  claim every other: MeaningBreak<T> {
    if @has_break(other) { (old self).has_break(other) or identical(other, found) }
  }

  keep_least(edit @break_by_pass, found.pass, found, break_rank)
}

fn break_rank<T: Key + Copy + Owned>(found: MeaningBreak<T>) -> (Int, Int) {
  (found.trace.steps.size, found.sample)
}

pub fn Evidence.has_break_by(self, pass: Str) -> Bool { @break_by_pass.has(pass) }

pub fn Evidence.interactions(self, relation: Relation) -> List<Interaction<T>> {
  @interaction_by_pair.values().filter(found => found.relation == relation)
}

pub fn Evidence.breaks(self) -> List<MeaningBreak<T>> {
  claim every found in result { @has_break(found) }
  claim every pass, _ in @break_by_pass {
    any found in result { found.pass == pass }
  }

  @break_by_pass.values().sorted_by(break_rank)
}

pub fn Evidence.conflicts(self) -> List<Conflict<T>> {
  claim result.size == @conflict_by_pair.size
  claim every found in result {
    any _, kept in @conflict_by_pair { identical(kept, found) }
  }

  @conflict_by_pair.values().sorted_by(conflict_rank)
}
