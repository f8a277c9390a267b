// Suggests the best order that can be found, and a workaround if that isn't sufficient.
import ./evidence { Fault, Evidence }
import ./limits { Limits }
import ./ordering { choose_order }
import ./rewriting { Pass }
import ./scoring { Scores }

pub data Suggestion<T: Key + Copy + Owned> {
  order: List<Pass<T>>,
  is_best: Bool,
  shorter: List<Pass<T>>?,
}

// What the runs come across on the way is added to the evidence.
pub fn suggest<T: Key + Copy + Owned>(
  passes: [Pass<T>],
  samples: [T],
  keeps_meaning: fn(T, T) -> Bool,
  limits: Limits<T>,
  edit evidence: Evidence<T>,
) -> Suggestion<T> {
  spec was_true = (old evidence).has_true_breaks(passes, samples, keeps_meaning)
  claim evidence.includes(old evidence) and evidence.has_no_new_verdict(old evidence)
  claim if was_true { evidence.has_true_breaks(passes, samples, keeps_meaning) }

  positions = Set.of(passes.map(pass => pass.name))
  enables = evidence.interactions(:enables).map(found => {
    (position(positions, found.first), position(positions, found.second))
  })

  var scores = Scores.new()
  var choice = choose_order(passes.size, enables, limits.max_orders, order => {
    invariant evidence.includes(old evidence) and evidence.has_no_new_verdict(old evidence)

    scores.run_and_record(order, passes, samples, keeps_meaning, limits, edit evidence)
  })

  // A faulty pass does no harm until it's given work, so it would fit if it were added first, and
  // then keep out the sound pass that gives it that work.
  var severities = passes.map(pass => Int(evidence.fault_of(pass.name).severity))
  loop {
    invariant evidence.includes(old evidence) and evidence.has_no_new_verdict(old evidence)
    decreases room_to_worsen(severities)

    by_priority = choice.order.sorted_by(at => severities[at])
    choice.work_around(by_priority, enables, limits.max_orders, order => {
      invariant evidence.includes(old evidence) and evidence.has_no_new_verdict(old evidence)

      scores.run_and_record(order, passes, samples, keeps_meaning, limits, edit evidence)
    })

    // One fault can end every run before another shows. That one is only seen once the first is
    // left out, by when it may have taken a sound pass's place.
    kept = choice.shorter else break
    if not reassess(edit severities, kept, passes, evidence) { break }
  }

  Suggestion {
    order: choice.order.map(at => passes[at]),
    is_best: choice.is_best,
    shorter: choice.shorter.map(order => order.map(at => passes[at])),
  }
}

// Raises the severity of each pass that was kept, if it has since been seen to do worse. Returns
// whether any had.
fn reassess<T: Key + Copy + Owned>(
  edit severities: List<Int>,
  kept: [Int],
  passes: [Pass<T>],
  evidence: Evidence<T>,
) -> Bool {
  claim if result { room_to_worsen(severities) < room_to_worsen(old severities) }

  kept_names = kept.map(at => passes[at].name)
  left_out = passes.map(pass => pass.name).filter(name => not kept_names.has(name))
  var has_changed = false
  for at in kept {
    invariant room_to_worsen(severities) + Int(has_changed) <= room_to_worsen(old severities)

    severity = evidence.fault_of(passes[at].name, left_out).severity
    if severity > severities[at] {
      severities[at] = severity
      has_changed = true
    }
  }

  has_changed
}

spec fn room_to_worsen(severities: [Int]) -> Int {
  claim result >= 0

  severities.sum(severity => max(0, Fault.breaks_meaning.severity - severity))
}

fn position(names: Set<Text>, name: Str) -> Int {
  names.position(name) else panic("a finding names one of the passes")
}
