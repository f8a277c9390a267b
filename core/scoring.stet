// Runs orders on the samples, to learn what they cost and whatever else their runs show.
import ./evidence { Evidence }
import ./limits { Limits }
import ./ordering { Cost }
import ./rewriting { Pass }
import ./rules { really_happens }
import ./trials { Ending, run_order }
import ./workarounds { Runaways }

pub type Scores {
  // How each sample's runs have ended. The key is an order with only the passes that can change
  // that sample, so most orders turn out to be ones that it has been through already.
  endings: Map<(Int, List<Int>), Ending> = Map(),
  pub readonly runaways: Runaways = Runaways.new(),
}

pub fn Scores.new() -> Scores { Scores {} }

// Returns what an order costs. Each run that hasn't been made before is added to the evidence,
// and to the guess at runaways.
pub fn Scores.run_and_record<T: Key + Copy + Owned>(
  edit self,
  order: [Int],
  passes: [Pass<T>],
  samples: [T],
  keeps_meaning: fn(T, T) -> Bool,
  limits: Limits<T>,
  edit evidence: Evidence<T>,
) -> Cost {
  spec was_true = (old evidence).has_true_breaks(passes, samples, keeps_meaning)
  claim evidence.includes(old evidence) and evidence.has_no_new_verdict(old evidence)
  claim if was_true { evidence.has_true_breaks(passes, samples, keeps_meaning) }

  var cost = Cost {}
  for sample, value in samples {
    invariant evidence.includes(old evidence) and evidence.has_no_new_verdict(old evidence)
    invariant if was_true { evidence.has_true_breaks(passes, samples, keeps_meaning) }

    relevant = evidence.relevant_passes(sample, order)
    ending = @endings.get_or_insert_by((sample, relevant), () => {
      run = run_order(relevant.map(at => passes[at]), value, keeps_meaning, limits)
      prove really_happens(passes, run.trace)
      evidence.add_run(sample, run, end => others_leave_alone(order, passes, end))
      @runaways.add_run(run, evidence.coverage[sample])
      run.ending
    })

    if ending is :settled(rounds) {
      cost.most_rounds = max(cost.most_rounds, rounds)
      cost.total_rounds += rounds
    } else {
      cost.unsettled += 1
    }
  }

  cost
}

// Whether each pass that isn't in the order has nothing to do to this value.
fn others_leave_alone<T: Key + Copy + Owned>(order: [Int], passes: [Pass<T>], value: T) -> Bool {
  in_order = Set.of(order)
  for at, pass in passes {
    if not in_order.has(at) and pass.apply(value) != value { return false }
  }

  true
}
