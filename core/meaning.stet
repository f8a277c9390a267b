// Finds the passes that are the first to break a sample's meaning.
import ./rewriting { Pass, Trace }
import ./routes { Routes, trace_stays_on_routes }
import ./rules { ends_at_first_break, is_path_from, really_happens, value_after }
import ./space { Move, Space, origin, step_is_known }

part proofs/meaning

pub data MeaningBreak<T: Key + Copy + Owned> {
  pass: Text,
  sample: Int,
  // From the sample. Every value keeps its meaning but the last, which `pass` made.
  trace: Trace<T>,
}

// Returns the shortest example for each pass that makes a broken value. `keeps_meaning` is only
// here for the claims, since the space has its answers already.
pub fn find_breaks<T: Key + Copy + Owned>(
  space: Space<T>,
  from_sample: Routes,
  sample: Int,
  keeps_meaning: fn(T, T) -> Bool,
) -> List<MeaningBreak<T>> {
  // As a `proved require`, this would have every user's release prove the search again, for their
  // own meaning check.
  spec has_good_input = space.judges_by(keeps_meaning)
    and from_sample.start == origin
    and from_sample.lies_in(space)
    and from_sample.goes_wherever(space, _ => true)

  claim if has_good_input {
    every found in result {
      found.sample == sample
        and is_true_break(space.passes, space.value(origin), found, keeps_meaning)
    }
  }

  claim if has_good_input
      and space.is_complete()
      and keeps_meaning(space.value(origin), space.value(origin)) {
    every missed: MeaningBreak<T> {
      if is_true_break(space.passes, space.value(origin), missed, keeps_meaning) {
        any found in result { found.pass == missed.pass }
      }
    }
  }

  var found = List<MeaningBreak<T>>(), blamed = Set<Int>()
  ids = from_sample.nearest_first()
  for done, id in ids {
    invariant shows_each(blamed, found, space.passes)
    invariant blames_breaks_from(ids[..done], space, blamed)
    invariant if has_good_input {
      every each in found {
        each.sample == sample
          and is_true_break(space.passes, space.value(origin), each, keeps_meaning)
      }
    }

    moves = space.moves(id)
    for tried, move in moves {
      invariant shows_each(blamed, found, space.passes)
      invariant blames_breaks_from(ids[..done], space, blamed)
      invariant every other in moves[..tried] {
        not space.is_broken(other.to) or blamed.has(other.pass)
      }

      invariant if has_good_input {
        every each in found {
          each.sample == sample
            and is_true_break(space.passes, space.value(origin), each, keeps_meaning)
        }
      }

      if not space.is_broken(move.to) or not blamed.add(move.pass) { continue }
      path = from_sample.path_to(id) + [move]
      trace = space.trace(origin, path)
      prove if has_good_input { space.is_path(origin, path) }
      prove if has_good_input {
        every at in 0..path.size - 1 {
          path[at].to != origin
            and path[at].to == path[at + 1].from
            and not space.is_broken(path[at].to)
        }
      }

      prove if has_good_input { ends_at_first_break(trace, keeps_meaning) }
      example = MeaningBreak { pass: space.passes[move.pass].name, sample, trace }
      prove if has_good_input {
        is_true_break(space.passes, space.value(origin), example, keeps_meaning)
      }

      found.push(example)
    }
  }

  prove every missed: MeaningBreak<T> {
    if has_good_input
        and space.is_complete()
        and keeps_meaning(space.value(origin), space.value(origin))
        and is_true_break(space.passes, space.value(origin), missed, keeps_meaning) {
      any each in found { each.pass == missed.pass }
    }
  } by {
    break_is_a_known_move(space, from_sample, missed, keeps_meaning)
  }

  found
}

// A path from the sample ends with the pass that's blamed, which is the first on it to break
// meaning.
pub spec fn is_true_break<T: Key + Copy + Owned>(
  passes: [Pass<T>],
  sample: T,
  found: MeaningBreak<T>,
  keeps_meaning: fn(T, T) -> Bool,
) -> Bool {
  opaque
  found.trace.start == sample
    and really_happens(passes, found.trace)
    and ends_at_first_break(found.trace, keeps_meaning)
    and found.trace.steps[found.trace.steps.size - 1].pass == found.pass
}
