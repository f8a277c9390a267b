// Suggests the best order that can be found, and a workaround if that isn't sufficient.
import ./evidence { Evidence }
import ./limits { Limits }
import ./ordering { choose_order }
import ./rewriting { Pass }
import ./scoring { Scores }
import ./trials { is_true_trial, judges_meaning_in_trial }
import ./workarounds { Workaround, fit_passes }

pub data Suggestion<T: Key + Copy + Owned> {
  order: List<Pass<T>>,
  is_best: Bool,
  workaround: Workaround<T>?,
}

// What the runs come across on the way is added to the evidence.
pub fn suggest<T: Key + Copy + Owned>(
  passes: [Pass<T>],
  samples: [T],
  keeps_meaning: fn(T, T) -> Bool,
  limits: Limits<T>,
  edit evidence: Evidence<T>,
) -> Suggestion<T> {
  spec was_true = (old evidence).has_true_breaks(passes, samples, keeps_meaning)
  claim evidence.includes(old evidence) and evidence.has_no_new_verdict(old evidence)
  claim if was_true { evidence.has_true_breaks(passes, samples, keeps_meaning) }
  claim if result.workaround is some(found) {
    is_true_trial(samples, limits, found.trial)
      and judges_meaning_in_trial(found.trial, keeps_meaning)
  }

  positions = Set.of(passes.map(pass => pass.name))
  enables = evidence.interactions(:enables).map(found => {
    (position(positions, found.first), position(positions, found.second))
  })

  var scores = Scores.new()
  var choice = choose_order(passes.size, enables, limits.max_orders, order => {
    invariant evidence.includes(old evidence) and evidence.has_no_new_verdict(old evidence)

    scores.run_and_record(order, passes, samples, keeps_meaning, limits, edit evidence)
  })

  var workaround: Workaround<T>? = none
  if choice.cost.unsettled > 0 {
    outcome = fit_passes(
      choice.order,
      enables,
      passes,
      samples,
      keeps_meaning,
      limits,
      edit scores,
      edit evidence,
    )

    match take outcome {
      :all_fit(order) => {
        cost = scores.run_and_record(order, passes, samples, keeps_meaning, limits, edit evidence)
        choice = choice.replaced_by(order, cost)
      }
      :some_fit(found) => workaround = found
      :none_fit => {}
    }
  }

  Suggestion { order: choice.order.map(at => passes[at]), is_best: choice.is_best, workaround }
}

fn position(names: Set<Text>, name: Str) -> Int {
  names.position(name) else panic("a finding names one of the passes")
}
