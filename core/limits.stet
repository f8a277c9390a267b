// The limits that end a search, since passes may go on rewriting forever.

pub type Positive = Int where it >= 1

pub data Limits<T: Key + Copy + Owned> {
  // A path is given up once it has made more changes than this.
  max_steps: Positive = 200,
  // A path is given up at a result that fails this test. It has no default, since only the caller
  // can measure a value, and a pass that multiplies one fills the memory long before `max_steps`.
  is_small_enough: fn(T) -> Bool,
  // How many values near a sample have every pass tried on them. If there are more, as many again
  // are explored along the path that the listed order takes.
  max_explored: Positive = 1000,
  // How many more values each of those two searches may make as it follows choices to their ends.
  // A path that has been started is finished.
  max_followed: Positive = 20_000,
  // How many orders the search for a suggestion tries. If that's enough, it tries them all.
  max_orders: Positive = 1000,
  // How many cuts `check_and_cut` tries for each finding, fit or not. One that's the original
  // sample, or that has been tried already, is passed over and doesn't count.
  max_tries: Positive = 1000,
}

pub type Limit = too_many_steps | too_large

// The limit that stops a path which has reached `value` by this many changes, if any does.
pub fn Limits.exceeded_by(self, value: T, steps: Int) -> Limit? {
  claim (result is none) == (steps <= @max_steps and @is_small_enough(value))
  claim if result == :too_many_steps { steps > @max_steps }
  claim if result == :too_large { not @is_small_enough(value) }

  if steps > @max_steps { return :too_many_steps }
  if @is_small_enough(value) { none } else { :too_large }
}
