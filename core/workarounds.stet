// Finds an order that settles every sample by leaving some passes out, and the faulty ones first.
import ./evidence { Evidence }
import ./exploring { Coverage }
import ./identity { PassSet }
import ./limits { Limits }
import ./ordering { Cost, improve }
import ./rewriting { Pass }
import ./scoring { Scores }
import ./trials { Run, Trial, is_true_trial, judges_meaning_in_trial, run_trial }

// An order that's sufficient for the passes that are in it. Those that were left out may still
// change its results, and none of them can be put back by itself, at any place.
pub data Workaround<T: Key + Copy + Owned> { left_out: List<Text>, trial: Trial<T> }

// What came of adding passes to an order for as long as it settled every sample.
// - all_fit: none had to be left out, so this order is better than the one that was suggested.
pub type Outcome<T: Key + Copy + Owned> = all_fit(List<Int>) | some_fit(Workaround<T>) | none_fit

// Builds up an order from the passes of one that isn't sufficient. What the runs come across on the
// way is added to the evidence.
pub fn fit_passes<T: Key + Copy + Owned>(
  suggested: [Int],
  enables: [(Int, Int)],
  passes: [Pass<T>],
  samples: [T],
  keeps_meaning: fn(T, T) -> Bool,
  limits: Limits<T>,
  edit scores: Scores,
  edit evidence: Evidence<T>,
) -> Outcome<T> {
  spec was_true = (old evidence).has_true_breaks(passes, samples, keeps_meaning)
  claim evidence.includes(old evidence) and evidence.has_no_new_verdict(old evidence)
  claim if was_true { evidence.has_true_breaks(passes, samples, keeps_meaning) }
  claim if result is :some_fit(found) {
    is_true_trial(samples, limits, found.trial)
      and judges_meaning_in_trial(found.trial, keeps_meaning)
  }

  var faults = passes.map(pass => fault_of(pass.name, evidence, scores.runaways, left_out: []))

  // Building an order up can find a place for every pass where moving them around didn't. Adding a
  // faulty pass early helps with that, since the others are then placed around it.
  first_try = keep_what_settles(suggested, suggested, enables, limits.max_orders, order => {
    invariant evidence.includes(old evidence) and evidence.has_no_new_verdict(old evidence)

    scores.run_and_record(order, passes, samples, keeps_meaning, limits, edit evidence)
  })

  if first_try.size == passes.size { return :all_fit(first_try) }

  loop {
    // The proof needs a long search without this.
    invariant evidence.includes(old evidence) and evidence.has_no_new_verdict(old evidence)
    decreases room_to_worsen(faults)

    // A faulty pass does no harm until it's given work, so it would fit if it were added first, and
    // then keep out the sound pass that gives it that work.
    by_priority = suggested.sorted_by(at => faults[at].severity)
    kept = if by_priority == suggested {
      first_try
    } else {
      keep_what_settles(suggested, by_priority, enables, limits.max_orders, order => {
        invariant evidence.includes(old evidence) and evidence.has_no_new_verdict(old evidence)

        scores.run_and_record(order, passes, samples, keeps_meaning, limits, edit evidence)
      })
    }

    if kept.size == passes.size { return :all_fit(kept) }
    if kept.is_empty() { return :none_fit }
    order = kept.map(at => passes[at])
    left_out = passes.map(pass => pass.name).filter(name => order.all(pass => pass.name != name))

    // One fault can end every run before another shows. That one is only seen once the first is
    // left out, by when it may have taken a sound pass's place.
    has_new_fault = reassess(edit faults, kept, at => {
      fault_of(passes[at].name, evidence, scores.runaways, left_out)
    })

    if has_new_fault { continue }
    trial = run_trial(order, samples, keeps_meaning, limits)
    return :some_fit(Workaround { left_out, trial })
  }
}

// Builds an order that settles every sample, by adding passes until none of the rest fits anywhere.
// One that didn't fit is tried again later, since another may have cleared its way.
fn keep_what_settles(
  suggested: [Int],
  by_priority: [Int],
  enables: [(Int, Int)],
  max_orders: Int,
  cost_of: fn([Int]) -> Cost,
) -> List<Int> {
  var kept = List<Int>(), waiting = copy by_priority
  loop {
    decreases waiting.size

    size_before = waiting.size
    waiting.retain(pass => not insert_if_it_settles(edit kept, pass, suggested, cost_of))
    if waiting.size == size_before { return kept }
    kept = improve(kept, enables, max_orders, cost_of).order
  }
}

// Tries the place that the pass has in the suggested order, and then each of the others.
fn insert_if_it_settles(
  edit order: List<Int>,
  pass: Int,
  suggested: [Int],
  cost_of: fn([Int]) -> Cost,
) -> Bool {
  rank = suggested.find(pass) else panic("the suggested order has every pass")
  usual = order.count(other => suggested[..rank].has(other))
  for at in List.filled_by(order.size + 1, at => at).sorted_by(at => (at != usual, -at)) {
    order.insert(at, pass)
    if cost_of(order).unsettled == 0 { return true }
    _ = order.remove(at)
  }

  false
}

// The worst that a pass was seen to do.
table Fault      | severity: Int {
  sound          | 0
  never_settles  | 1
  breaks_meaning | 2
}

fn fault_of<T: Key + Copy + Owned>(
  pass: Str,
  evidence: Evidence<T>,
  runaways: Runaways,
  left_out: [Text],
) -> Fault {
  if evidence.has_break_by(pass) { return :breaks_meaning }
  if evidence.loops.has_pass(pass) or runaways.blames(pass, left_out) { return :never_settles }
  :sound
}

// Worsens the fault of each pass that was kept, if it has since been seen to do worse. Returns
// whether any had.
fn reassess(edit faults: List<Fault>, kept: [Int], latest_fault: fn(Int) -> Fault) -> Bool {
  claim if result { room_to_worsen(faults) < room_to_worsen(old faults) }

  var has_changed = false
  for at in kept {
    invariant room_to_worsen(faults) + Int(has_changed) <= room_to_worsen(old faults)

    fault = latest_fault(at)
    if fault.severity > faults[at].severity {
      faults[at] = fault
      has_changed = true
    }
  }

  has_changed
}

spec fn room_to_worsen(faults: [Fault]) -> Int {
  claim result >= 0

  faults.sum(fault => Fault.breaks_meaning.severity - fault.severity)
}

// A guess at the passes that run away. It has a set of suspects for each run that gave up.
pub type Runaways { suspects: Set<PassSet> = Set() }

pub fn Runaways.new() -> Runaways { Runaways {} }

// Takes in a run, and the coverage of its sample.
pub fn Runaways.add_run<T: Key + Copy + Owned>(edit self, run: Run<T>, coverage: Coverage) {
  // A complete search shows that nothing runs away.
  if coverage == :complete { return }
  :gave_up(limit) = run.ending else return

  // Sound passes tend to finish early, but a value can outgrow its limit before they do.
  late_steps = match limit {
    :too_many_steps => run.trace.steps.size.ceil_div(2)
    :too_large => 1
  }

  @suspects.add(PassSet.of(run.trace.steps.last_items(late_steps).map(step => step.pass)))
}

// A pass isn't blamed for running away along with one that's `left_out`, since it may only have
// been clearing up after that one.
fn Runaways.blames(self, pass: Str, left_out: [Text]) -> Bool {
  @suspects.any(passes => passes.has(pass) and not left_out.any(other => passes.has(other)))
}
