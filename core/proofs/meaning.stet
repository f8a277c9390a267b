// Why a complete search finds every pass that's first to break meaning.
part of meaning

// Whether there's an example for each pass that has been blamed.
spec fn shows_each<T: Key + Copy + Owned>(
  blamed: Set<Int>,
  found: [MeaningBreak<T>],
  passes: [Pass<T>],
) -> Bool {
  every pass in blamed {
    0 <= pass < passes.size and any each in found { each.pass == passes[pass].name }
  }
}

// Whether each pass that leaves the good routes from one of these values has been blamed.
spec fn blames_exits_from<T: Key + Copy + Owned>(
  ids: [Int],
  space: Space<T>,
  good_routes: Routes,
  blamed: Set<Int>,
) -> Bool {
  every move: Move {
    if space.has_move(move) and ids.has(move.from) {
      good_routes.reaches(move.to) or blamed.has(move.pass)
    }
  }
}

proof fn break_leaves_good_routes<T: Key + Copy + Owned>(
  space: Space<T>,
  good_routes: Routes,
  found: MeaningBreak<T>,
  keeps_meaning: fn(T, T) -> Bool,
) {
  spec sample = space.value(origin)

  require space.is_complete(), is_true_break(space.passes, sample, found, keeps_meaning)
  require good_routes.start == origin, good_routes.lies_in(space)
  require good_routes.goes_wherever(
    space,
    id => keeps_meaning(space.value(origin), space.value(id)),
  )
  require every id in 0..space.size() {
    if good_routes.reaches(id) { keeps_meaning(sample, space.value(id)) }
  }

  claim any move: Move {
    space.has_move(move)
      and good_routes.reaches(move.from)
      and not good_routes.reaches(move.to)
      and space.passes[move.pass].name == found.pass
  }

  last = found.trace.steps.size - 1
  trace_stays_on_routes(
    space,
    good_routes,
    id => keeps_meaning(space.value(origin), space.value(id)),
    found.trace,
    last,
  )
  prove every id in 0..space.size() {
    if good_routes.reaches(id) and space.value(id) == value_after(found.trace, last) {
      any move: Move {
        space.has_move(move) and move.from == id and space.is_step(move, found.trace.steps[last])
      }
    }
  } by {
    step_is_known(space, id, found.trace, last)
  }
}
