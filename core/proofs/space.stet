// Lemmas that tie a space's moves to what the passes really do.
part of space

pub proof fn has_each_value_once<T: Key + Copy + Owned>(space: Space<T>, one: Int, other: Int) {
  require 0 <= one < space.size(), 0 <= other < space.size()
  claim if space.value(one) == space.value(other) { one == other }
}

// Where every pass has been tried, a step that really happens is one of the known moves.
pub proof fn step_is_known<T: Key + Copy + Owned>(
  space: Space<T>,
  from: Int,
  trace: Trace<T>,
  at: Int,
) {
  require 0 <= from < space.size(), space.is_explored(from), not space.is_broken(from)
  require really_happens(space.passes, trace), 0 <= at < trace.steps.size
  require space.value(from) == value_after(trace, at)
  claim any move: Move {
    space.has_move(move) and move.from == from and space.is_step(move, trace.steps[at])
  }

  step = trace.steps[at]
  prove every pass in 0..space.passes.size {
    if space.passes[pass].name == step.pass
        and makes(space.passes[pass], value_after(trace, at), step.value) {
      space.result(from, pass) is some(to)
        and space.has_move(Move { from, pass, to })
        and space.is_step(Move { from, pass, to }, step)
    }
  }
}

pub proof fn final_value_is_known<T: Key + Copy + Owned>(space: Space<T>, id: Int) {
  require 0 <= id < space.size(), space.is_explored(id), not space.is_broken(id)
  require is_final(space.passes, space.value(id))
  claim space.is_final(id)
}
