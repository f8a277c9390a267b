// Gathers what the samples showed.
import ./exploring { Coverage, coverage }
import ./rewriting { Pass }
import ./routes { all_routes }
import ./space { Space, origin }

pub type Findings { pub readonly coverage: List<Coverage> = [], used_passes: Set<Text> = Set() }

pub fn Findings.new() -> Findings { Findings {} }

// Takes in the space of the next sample, which can then be dropped.
pub fn Findings.add_sample<T: Key + Copy + Owned>(edit self, space: Space<T>) {
  from_sample = all_routes(space, origin)
  @coverage.push(coverage(space, from_sample))
  for id in 0..space.size() {
    for move in space.moves(id) { @used_passes.add(space.passes[move.pass].name) }
  }
}

pub fn Findings.idle_passes<T: Key + Copy + Owned>(self, passes: [Pass<T>]) -> List<Text> {
  passes.map(pass => pass.name).filter(name => not @used_passes.has(name))
}
