// The terms that the claims about evidence are written in. A verdict is a conflict's `is_decisive`.
part of evidence

pub spec fn Evidence.has_break(self, found: MeaningBreak<T>) -> Bool {
  @break_by_pass.get(found.pass) is some(kept) and identical(kept, found)
}

pub spec fn Evidence.has_true_breaks(
  self,
  passes: [Pass<T>],
  samples: [T],
  keeps_meaning: fn(T, T) -> Bool,
) -> Bool {
  every found: MeaningBreak<T> {
    if @has_break(found) {
      0 <= found.sample < samples.size
        and is_true_break(passes, samples[found.sample], found, keeps_meaning)
    }
  }
}

// Whether there's a conflict already, or any other end for this sample will give one.
spec fn Evidence.accounts_for_end(self, sample: Int, end: T) -> Bool {
  @conflict_by_pair.size > 0
    or (@first_results.get(sample) is some(first) and last_value(first) == end)
}

// Whether every pass that had work or broke meaning is still on record, and so is some conflict.
pub spec fn Evidence.includes(self, earlier: Evidence<T>) -> Bool {
  (every name: Text {
    if earlier.activity.has_seen_work(name) { @activity.has_seen_work(name) }
  })
    and (every pass, _ in earlier.break_by_pass { @break_by_pass.has(pass) })
    and (earlier.conflict_by_pair.size == 0 or @conflict_by_pair.size > 0)
}

pub spec fn Evidence.misses_nothing_in(
  self,
  passes: [Pass<T>],
  sample: T,
  keeps_meaning: fn(T, T) -> Bool,
) -> Bool {
  (every name: Text {
    @activity.has_seen_work(name) or is_idle(passes, sample, name, keeps_meaning)
  })
    and (every found: MeaningBreak<T> {
      if is_true_break(passes, sample, found, keeps_meaning) { @break_by_pass.has(found.pass) }
    })
    and (@conflict_by_pair.size > 0 or has_one_result(passes, sample, keeps_meaning))
}

pub spec fn Evidence.has_true_coverage(
  self,
  passes: [Pass<T>],
  samples: [T],
  keeps_meaning: fn(T, T) -> Bool,
) -> Bool {
  every at, each in @coverage {
    at < samples.size
      and if each == :complete {
        @misses_nothing_in(passes, samples[at], keeps_meaning)
      } else {
        true
      }
  }
}

// Whether each conflict that's called decisive is so.
pub spec fn Evidence.has_true_verdicts(
  self,
  passes: [Pass<T>],
  keeps_meaning: fn(T, T) -> Bool,
) -> Bool {
  every _, found in @conflict_by_pair {
    if found.is_decisive { decides_result(passes, found, keeps_meaning) }
  }
}

pub spec fn Evidence.has_no_new_verdict(self, earlier: Evidence<T>) -> Bool {
  every pair, found in @conflict_by_pair {
    if found.is_decisive {
      earlier.conflict_by_pair.get(pair) is some(kept) and identical(kept, found)
    }
  }
}
