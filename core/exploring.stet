// Decides which passes to try on which values.
import ./limits { Limits }
import ./rewriting { Pass }
import ./routes { Routes }
import ./space { Space, origin }

// How much of what the passes can do to a sample was seen.
// - complete: every pass was tried on every value that can be reached while keeping meaning.
// - partial: a limit was reached. Every sequence of up to this many changes was tried, and only
//   some longer ones.
pub type Coverage = complete | partial(Size)

pub fn explore<T: Key + Copy + Owned>(
  passes: [Pass<T>],
  sample: T,
  keeps_meaning: fn(T, T) -> Bool,
  limits: Limits<T>,
) -> Space<T> {
  // Termination alone would allow a search that outlasts any memory.
  spec path = limits.max_steps + 1
  spec search = limits.max_explored * passes.size + limits.max_followed + path
  claim result.size() <= 1 + path + 2 * search
  claim identical(result.passes, passes) and result.value(origin) == sample
  claim result.judges_by(keeps_meaning)

  var space = Space.new(passes, sample, limits)
  near_sample = try_sequences(edit space, [origin], keeps_meaning)
  listed_path = space.follow(origin, keeps_meaning).keys()
  follow_choices(edit space, near_sample, keeps_meaning)

  // Many unrelated passes can use up that search on their combinations, and hide what only happens
  // after a long chain. The end of the path goes first, since the first search saw least of it.
  if not near_sample.all(id => space.moves(id).all(move => space.is_explored(move.to))) {
    near_path = try_sequences(edit space, listed_path.reversed(), keeps_meaning)
    follow_choices(edit space, near_path, keeps_meaning)
  }

  space
}

// Tries every pass on the values that are nearest to `starts`, and returns those values.
fn try_sequences<T: Key + Copy + Owned>(
  edit space: Space<T>,
  starts: [Int],
  keeps_meaning: fn(T, T) -> Bool,
) -> List<Int> {
  claim space.size() <= old space.size() + space.limits.max_explored * space.passes.size
  claim space.value(origin) == old space.value(origin)
  claim if (old space).judges_by(keeps_meaning) { space.judges_by(keeps_meaning) }

  var queue = Set.of(starts), done = 0
  while done < min(queue.size, space.limits.max_explored) {
    invariant space.size() <= old space.size() + done * space.passes.size
    decreases space.limits.max_explored - done

    from = queue.key_at(done)
    for pass in 0..space.passes.size {
      to = space.apply(from, pass, keeps_meaning)
      if space.is_usable(to) { queue.add(to) }
    }

    done += 1
  }

  copy queue.keys()[..done]
}

// Follows each change that a pass makes to one of these values.
fn follow_choices<T: Key + Copy + Owned>(
  edit space: Space<T>,
  explored: [Int],
  keeps_meaning: fn(T, T) -> Bool,
) {
  claim space.size() <= old space.size() + space.limits.max_followed + space.limits.max_steps
  claim space.value(origin) == old space.value(origin)
  claim if (old space).judges_by(keeps_meaning) { space.judges_by(keeps_meaning) }

  size_before = space.size()
  for from in explored {
    for move in space.moves(from) {
      if space.size() - size_before >= space.limits.max_followed { return }
      _ = space.follow(move.to, keeps_meaning)
    }
  }
}

pub fn coverage<T: Key + Copy + Owned>(space: Space<T>, from_sample: Routes) -> Coverage {
  claim (result == :complete) == space.is_complete()

  if space.is_complete() { return :complete }
  nearest_gap = from_sample.nearest_first().first_where(id => not space.is_explored(id))
    else panic("every value in a space was reached from its sample")
  :partial(from_sample.path_to(nearest_gap).size)
}
