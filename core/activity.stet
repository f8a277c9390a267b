// Tracks which passes have had work in which samples.
import ./rewriting { Pass, Trace }
import ./space { Move, Space }

pub type Activity {
  // For each pass, in the order given, whether it was seen to change each sample or anything made
  // from it. No two passes have the same name, so an entry's position is its pass's.
  work: Map<Text, List<Bool>> = Map(),
}

pub fn Activity.new() -> Activity { Activity {} }

// Takes in the space of the next sample.
pub fn Activity.add_sample<T: Key + Copy + Owned>(edit self, space: Space<T>) {
  claim every name: Text {
    if (old self).has_seen_work(name) or space.shows_work_for(name) { @has_seen_work(name) }
  }

  var has_move = List.filled(space.passes.size, false)
  for id in 0..space.size() {
    invariant every move: Move {
      if space.has_move(move) and move.from < id { has_move[move.pass] }
    }

    for move in space.moves(id) { has_move[move.pass] = true }
  }

  for at, pass in space.passes { @work.get_or_insert(pass.name, []).push(has_move[at]) }
}

// Takes in more steps from a sample that has been added.
pub fn Activity.add_trace<T: Key + Copy + Owned>(edit self, sample: Int, trace: Trace<T>) {
  claim every name: Text {
    if (old self).has_seen_work(name) { @has_seen_work(name) }
  }

  for step in trace.steps { @work[step.pass][sample] = true }
}

// Whether the pass at this position had work in this sample.
pub fn Activity.had_work_in(self, sample: Int, pass: Int) -> Bool { @work.value_at(pass)[sample] }

// The names of those passes that had no work in any sample.
pub fn Activity.idle_passes<T: Key + Copy + Owned>(self, passes: [Pass<T>]) -> List<Text> {
  claim every name in result { not @has_seen_work(name) }

  passes.map(pass => pass.name).filter(name => not @has_seen_work(name))
}

pub fn Activity.has_seen_work(self, name: Text) -> Bool {
  @work.get(name) is some(by_sample) and by_sample.has(true)
}
