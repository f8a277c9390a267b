// Finds the passes that are the first to break a sample's meaning.
import ./rewriting { Pass, Trace }
import ./routes { Routes, find_routes, trace_stays_on_routes }
import ./rules { ends_at_first_break, really_happens, value_after }
import ./space { Move, Space, origin, step_is_known }

part proofs/meaning

pub data MeaningBreak<T: Key + Copy + Owned> {
  pass: Text,
  sample: Int,
  // From the sample. Every value keeps its meaning but the last, which `pass` made.
  trace: Trace<T>,
}

// Returns the shortest example for each pass that turns a good value into a bad one. A pass that's
// handed a bad value isn't blamed for what it makes of it.
pub fn find_breaks<T: Key + Copy + Owned>(
  space: Space<T>,
  sample: Int,
  keeps_meaning: fn(T, T) -> Bool,
) -> List<MeaningBreak<T>> {
  claim every found in result {
    found.sample == sample
      and is_true_break(space.passes, space.value(origin), found, keeps_meaning)
  }

  claim if space.is_complete() and keeps_meaning(space.value(origin), space.value(origin)) {
    every missed: MeaningBreak<T> {
      if is_true_break(space.passes, space.value(origin), missed, keeps_meaning) {
        any found in result { found.pass == missed.pass }
      }
    }
  }

  good_routes =
    find_routes(space, origin, id => keeps_meaning(space.value(origin), space.value(id)))

  var found = List<MeaningBreak<T>>(), blamed = Set<Int>()
  good = good_routes.nearest_first()
  for done, id in good {
    invariant shows_each(blamed, found, space.passes)
    invariant blames_exits_from(good[..done], space, good_routes, blamed)
    invariant every each in found {
      each.sample == sample
        and is_true_break(space.passes, space.value(origin), each, keeps_meaning)
    }

    moves = space.moves(id)
    for tried, move in moves {
      invariant shows_each(blamed, found, space.passes)
      invariant blames_exits_from(good[..done], space, good_routes, blamed)
      invariant every other in moves[..tried] {
        good_routes.reaches(other.to) or blamed.has(other.pass)
      }

      invariant every each in found {
        each.sample == sample
          and is_true_break(space.passes, space.value(origin), each, keeps_meaning)
      }

      if good_routes.reaches(move.to) or not blamed.add(move.pass) { continue }
      path = good_routes.path_to(id) + [move]
      trace = space.trace(origin, path)
      prove space.is_path(origin, path)
      prove ends_at_first_break(trace, keeps_meaning)
      example = MeaningBreak { pass: space.passes[move.pass].name, sample, trace }
      prove is_true_break(space.passes, space.value(origin), example, keeps_meaning)
      found.push(example)
    }
  }

  prove every missed: MeaningBreak<T> {
    if space.is_complete()
        and keeps_meaning(space.value(origin), space.value(origin))
        and is_true_break(space.passes, space.value(origin), missed, keeps_meaning) {
      any each in found { each.pass == missed.pass }
    }
  } by {
    break_leaves_good_routes(space, good_routes, missed, keeps_meaning)
  }

  found
}

// A path from the sample ends with the pass that's blamed, which is the first on it to break
// meaning.
pub spec fn is_true_break<T: Key + Copy + Owned>(
  passes: [Pass<T>],
  sample: T,
  found: MeaningBreak<T>,
  keeps_meaning: fn(T, T) -> Bool,
) -> Bool {
  opaque
  found.trace.start == sample
    and really_happens(passes, found.trace)
    and ends_at_first_break(found.trace, keeps_meaning)
    and found.trace.steps[found.trace.steps.size - 1].pass == found.pass
}
