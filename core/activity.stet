// Tracks which passes have had work in which samples.
import ./rewriting { Pass, Trace }
import ./space { Move, Space }

pub type Activity {
  // The passes' names, in the order given.
  names: Set<Text>,
  // For each sample, which of the passes were seen to change it, or anything made from it.
  by_sample: List<List<Bool>> = [],
}

pub fn Activity.new<T: Key + Copy + Owned>(passes: [Pass<T>]) -> Activity {
  Activity { names: Set.of(passes.map(pass => pass.name)) }
}

// Takes in the space of the next sample.
pub fn Activity.add_sample<T: Key + Copy + Owned>(edit self, space: Space<T>) {
  claim every name: Text {
    if (old self).has_seen_work(name) or space.shows_work_for(name) { @has_seen_work(name) }
  }

  var has_move = List.filled(space.passes.size, false)
  for id in 0..space.size() {
    invariant every move: Move {
      if space.has_move(move) and move.from < id { has_move[move.pass] }
    }

    for move in space.moves(id) { has_move[move.pass] = true }
  }

  sample = @by_sample.size
  @by_sample.push(List.filled(@names.size, false))
  for at, pass in space.passes {
    if has_move[at] { @add_work(sample, pass.name) }
  }
}

// Takes in more steps from a sample that has been added.
pub fn Activity.add_trace<T: Key + Copy + Owned>(edit self, sample: Int, trace: Trace<T>) {
  claim every name: Text {
    if (old self).has_seen_work(name) { @has_seen_work(name) }
  }

  for step in trace.steps { @add_work(sample, step.pass) }
}

fn Activity.add_work(edit self, sample: Int, name: Text) {
  pass = @names.position(name) else panic("a change is made by one of the passes")
  @by_sample[sample][pass] = true
}

// Of the passes at these positions, those that had work in this sample.
pub fn Activity.working_in(self, sample: Int, passes: [Int]) -> List<Int> {
  has_work = @by_sample[sample]
  passes.filter(pass => has_work[pass])
}

// The names of the passes that had no work in any sample.
pub fn Activity.idle_passes(self) -> List<Text> {
  claim every name in result { not @has_seen_work(name) }

  @names.keys().filter(name => not @has_seen_work(name))
}

pub fn Activity.has_seen_work(self, name: Text) -> Bool {
  @names.position(name) is some(pass) and @by_sample.any(has_work => has_work.get(pass) == true)
}
