// Lemmas about running an order round after round.
import ../rewriting { Pass }
import ../rules { after_round, after_rounds, is_final, never_settles, round_steps, steps_of_rounds }

pub proof fn part_of_round_comes_first<T: Key + Copy + Owned>(
  order: [Pass<T>],
  value: T,
  count: Int,
) {
  require 0 <= count <= order.size
  claim round_steps(order[..count], value).is_prefix_of(round_steps(order, value))

  if count < order.size {
    part_of_round_comes_first(order[..order.size - 1], value, count)
  }
}

// Once a round begins with a value that began an earlier one, all later rounds do too.
pub proof fn repeating_never_settles<T: Key + Copy + Owned>(
  order: [Pass<T>],
  sample: T,
  rounds: Int,
) {
  require repeats_one_of(order, sample, rounds, rounds)
  require every earlier in 0..rounds { not is_final(order, after_rounds(order, sample, earlier)) }
  claim never_settles(order, sample)

  prove every later: Int { not is_final(order, after_rounds(order, sample, later)) } by {
    keeps_repeating(order, sample, rounds, later)
  }
}

proof fn keeps_repeating<T: Key + Copy + Owned>(
  order: [Pass<T>],
  sample: T,
  rounds: Int,
  later: Int,
) {
  require repeats_one_of(order, sample, rounds, rounds)
  claim repeats_one_of(order, sample, rounds, later)

  if later <= 0 { return }

  keeps_repeating(order, sample, rounds, later - 1)
  prove every earlier in 0..rounds {
    if after_rounds(order, sample, earlier) == after_rounds(order, sample, later - 1) {
      after_rounds(order, sample, earlier + 1) == after_rounds(order, sample, later)
    }
  }
}

spec fn repeats_one_of<T: Key + Copy + Owned>(
  order: [Pass<T>],
  sample: T,
  rounds: Int,
  later: Int,
) -> Bool {
  any earlier in 0..rounds {
    after_rounds(order, sample, earlier) == after_rounds(order, sample, later)
  }
}

pub proof fn stays_settled<T: Key + Copy + Owned>(
  order: [Pass<T>],
  sample: T,
  needed: Int,
  rounds: Int,
) {
  require needed <= rounds, is_final(order, after_rounds(order, sample, needed))
  claim after_rounds(order, sample, rounds) == after_rounds(order, sample, needed)
  claim steps_of_rounds(order, sample, rounds) == steps_of_rounds(order, sample, needed)
  decreases rounds - needed

  if rounds > needed {
    stays_settled(order, sample, needed, rounds - 1)
    round_changes_nothing(order, after_rounds(order, sample, needed))
  }
}

proof fn round_changes_nothing<T: Key + Copy + Owned>(order: [Pass<T>], value: T) {
  require is_final(order, value)
  claim after_round(order, value) == value and round_steps(order, value).size == 0

  if order.size > 0 { round_changes_nothing(order[..order.size - 1], value) }
}

// The steps that settle a sample include those of any other number of rounds.
pub proof fn has_no_other_steps<T: Key + Copy + Owned>(
  order: [Pass<T>],
  sample: T,
  needed: Int,
  rounds: Int,
) {
  require is_final(order, after_rounds(order, sample, needed))
  claim steps_of_rounds(order, sample, rounds).is_prefix_of(steps_of_rounds(order, sample, needed))

  if rounds >= needed {
    stays_settled(order, sample, needed, rounds)
  } else {
    fewer_rounds_come_first(order, sample, rounds, needed)
  }
}

proof fn fewer_rounds_come_first<T: Key + Copy + Owned>(
  order: [Pass<T>],
  sample: T,
  fewer: Int,
  rounds: Int,
) {
  require fewer <= rounds
  claim steps_of_rounds(order, sample, fewer).is_prefix_of(steps_of_rounds(order, sample, rounds))
  decreases rounds - fewer

  if fewer < rounds { fewer_rounds_come_first(order, sample, fewer, rounds - 1) }
}
