// Gathers what the samples showed, and keeps the shortest example of each finding.
import ./exploring { Coverage, coverage }
import ./interactions { Interaction, Relation, find_interactions }
import ./rewriting { Pass }
import ./routes { all_routes }
import ./space { Space, origin }

pub type Findings<T: Key + Copy + Owned> {
  pub readonly coverage: List<Coverage> = [],
  used_passes: Set<Text> = Set(),
  interaction_by_pair: Map<(Relation, Text, Text), Interaction<T>> = Map(),
}

pub fn Findings.new() -> Findings<T> { Findings {} }

// Takes in the space of the next sample, which can then be dropped.
pub fn Findings.add_sample(edit self, space: Space<T>) {
  sample = @coverage.size
  from_sample = all_routes(space, origin)
  @coverage.push(coverage(space, from_sample))
  for id in 0..space.size() {
    for move in space.moves(id) { @used_passes.add(space.passes[move.pass].name) }
  }

  for found in find_interactions(space, from_sample, sample) {
    key = (found.relation, found.first, found.second)
    keep_least(edit @interaction_by_pair, key, found, each => each.lead_in.steps.size)
  }
}

// Stores an example, unless the one that's there costs no more.
fn keep_least<K: Key + Copy + Owned, V: Copy + Owned, Cost: Ordered>(
  edit examples: Map<K, V>,
  key: K,
  example: V,
  cost: fn(V) -> Cost,
) {
  if examples.get(key) is some(kept) and cost(kept) <= cost(example) { return }
  examples[key] = example
}

pub fn Findings.idle_passes(self, passes: [Pass<T>]) -> List<Text> {
  passes.map(pass => pass.name).filter(name => not @used_passes.has(name))
}

pub fn Findings.interactions(self, relation: Relation) -> List<Interaction<T>> {
  @interaction_by_pair.values().filter(found => found.relation == relation)
}
