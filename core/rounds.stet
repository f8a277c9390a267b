// Lemmas about running an order round after round.
import ./rewriting { Pass }
import ./rules { after_round, after_rounds, is_final, never_settles, round_steps }

pub proof fn part_of_round_comes_first<T: Key + Copy + Owned>(
  order: [Pass<T>],
  value: T,
  count: Int,
) {
  require 0 <= count <= order.size
  claim round_steps(order[..count], value).is_prefix_of(round_steps(order, value))

  if count < order.size {
    part_of_round_comes_first(order[..order.size - 1], value, count)
  }
}

// Once a round begins with a value that began an earlier one, all later rounds do too.
pub proof fn repeating_never_settles<T: Key + Copy + Owned>(
  order: [Pass<T>],
  sample: T,
  rounds: Int,
) {
  require repeats_one_of(order, sample, rounds, rounds)
  require every earlier in 0..rounds { not is_final(order, after_rounds(order, sample, earlier)) }
  claim never_settles(order, sample)

  prove every later: Int { not is_final(order, after_rounds(order, sample, later)) } by {
    keeps_repeating(order, sample, rounds, later)
  }
}

proof fn keeps_repeating<T: Key + Copy + Owned>(
  order: [Pass<T>],
  sample: T,
  rounds: Int,
  later: Int,
) {
  require repeats_one_of(order, sample, rounds, rounds)
  claim repeats_one_of(order, sample, rounds, later)

  if later <= 0 {
    prove after_rounds(order, sample, 0) == after_rounds(order, sample, later)
    return
  }

  keeps_repeating(order, sample, rounds, later - 1)
  prove every earlier in 0..rounds {
    if after_rounds(order, sample, earlier) == after_rounds(order, sample, later - 1) {
      after_rounds(order, sample, earlier + 1) == after_rounds(order, sample, later)
    }
  }
}

spec fn repeats_one_of<T: Key + Copy + Owned>(
  order: [Pass<T>],
  sample: T,
  rounds: Int,
  later: Int,
) -> Bool {
  any earlier in 0..rounds {
    after_rounds(order, sample, earlier) == after_rounds(order, sample, later)
  }
}
