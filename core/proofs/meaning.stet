// Why a complete search finds every pass that's first to break meaning.
part of meaning

// Whether there's an example for each pass that has been blamed.
spec fn shows_each<T: Key + Copy + Owned>(
  blamed: Set<Int>,
  found: [MeaningBreak<T>],
  passes: [Pass<T>],
) -> Bool {
  every pass in blamed {
    0 <= pass < passes.size and any each in found { each.pass == passes[pass].name }
  }
}

// Whether each pass that breaks one of these values has been blamed.
spec fn blames_breaks_from<T: Key + Copy + Owned>(
  ids: [Int],
  space: Space<T>,
  blamed: Set<Int>,
) -> Bool {
  every move: Move {
    if space.has_move(move) and ids.has(move.from) {
      not space.is_broken(move.to) or blamed.has(move.pass)
    }
  }
}

proof fn break_is_a_known_move<T: Key + Copy + Owned>(
  space: Space<T>,
  from_sample: Routes,
  found: MeaningBreak<T>,
  keeps_meaning: fn(T, T) -> Bool,
) {
  spec sample = space.value(origin)

  require from_sample.start == origin, from_sample.is_exhaustive(space)
  require space.judges_by(keeps_meaning), keeps_meaning(sample, sample)
  require is_true_break(space.passes, sample, found, keeps_meaning)

  claim any move: Move {
    space.has_move(move)
      and from_sample.reaches(move.from)
      and space.is_broken(move.to)
      and space.passes[move.pass].name == found.pass
  }

  last = found.trace.steps.size - 1
  prove is_path_from(space.passes, sample, sample, found.trace, keeps_meaning)
  trace_stays_on_routes(space, from_sample, found.trace, last, keeps_meaning)
  prove every id in 0..space.size() {
    if from_sample.reaches(id) and space.value(id) == value_after(found.trace, last) {
      any move: Move {
        space.has_move(move) and move.from == id and space.is_step(move, found.trace.steps[last])
      }
    }
  } by {
    step_is_known(space, id, found.trace, last)
  }
}
