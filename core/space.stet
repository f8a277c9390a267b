// The values that the passes can make from one sample, and the moves between them.
//
// Values are numbered as they're found, and passes by their place in the list. Each result is
// remembered, so however many sequences lead to a value, a pass is only run on it once. A path ends
// at a value that has lost the sample's meaning, so no pass is run on that at all.
import graph { Components, Graph }
import ./limits { Limits }
import ./rewriting { Pass, Step, Trace }
import ./rules { is_final, makes, really_happens, value_after }

part proofs/space

// The number of the sample itself.
pub const origin = 0

// A pass changing one value into another.
pub data Move { from: Int, pass: Int, to: Int }

// Passes are only run on a value that's usable. A broken one fails the meaning check, so its path
// is over, while one that's beyond the limits leaves a gap in the search.
type Status = usable | broken | beyond_limits

type Node {
  // What each pass makes of this value, where it has been tried.
  results: List<Int?>,
  // The number of changes on the path that first reached it.
  steps: Int,
  status: Status,
  is_followed: Bool = false,
}

pub type Space<T: Key + Copy + Owned> {
  pub readonly passes: List<Pass<T>>,
  pub readonly limits: Limits<T>,
  values: Set<T>,
  nodes: List<Node>,
}
  claim @nodes.size == @values.size and @nodes.size > 0
  claim every node in @nodes { node.results.size == @passes.size }
  // Nothing comes of a broken value.
  claim every node in @nodes {
    if node.status == :broken {
      every known in node.results { known is none }
    }
  }
  // What's remembered is what the passes really do.
  claim every from, node in @nodes {
    every pass, known in node.results {
      if known is some(to) {
        0 <= to < @values.size and makes(@passes[pass], @values.key_at(from), @values.key_at(to))
      }
    }
  }

pub fn Space.new(take passes: List<Pass<T>>, sample: T, take limits: Limits<T>) -> Space<T> {
  claim identical(result.passes, old passes) and identical(result.limits, old limits)
  claim result.size() == 1 and result.value(origin) == sample and not result.is_broken(origin)

  node = Node { results: List.filled(passes.size, none), steps: 0, status: :usable }
  Space { passes, limits, values: Set.of([sample]), nodes: [node] }
}

pub fn Space.size(self) -> Size { @nodes.size }

pub fn Space.value(self, id: Int) -> read T { @values.key_at(id) }

// Whether passes may be run on this value.
pub fn Space.is_usable(self, id: Int) -> Bool { @nodes[id].status == :usable }

// Whether this value failed the meaning check.
pub fn Space.is_broken(self, id: Int) -> Bool { @nodes[id].status == :broken }

// Returns what a pass makes of a value, and runs it only if that isn't known yet.
pub fn Space.apply(edit self, from: Int, pass: Int, keeps_meaning: fn(T, T) -> Bool) -> Int {
  require @is_usable(from)
  claim if (old self).judges_by(keeps_meaning) { @judges_by(keeps_meaning) }
  claim @size() <= old @size() + Int(result != from)
  claim @size() >= old @size() and @value(origin) == old @value(origin)
  claim every id in 0..old @size() { @nodes[id].is_followed == (old @nodes)[id].is_followed }

  if @result(from, pass) is some(known) { return known }
  value = @passes[pass].apply(@value(from))
  to = if value == @value(from) {
    from
  } else {
    @remember(value, @nodes[from].steps + 1, keeps_meaning)
  }

  // These two steps keep the proof of Space's claims well within its limit.
  prove identical(@passes, old @passes) and @value(from) == (old self).value(from)
  prove makes(@passes[pass], @value(from), @value(to))
  @nodes[from].results[pass] = to
  to
}

fn Space.remember(edit self, take value: T, steps: Int, keeps_meaning: fn(T, T) -> Bool) -> Int {
  claim if (old self).judges_by(keeps_meaning) { @judges_by(keeps_meaning) }
  claim old @size() <= @size() <= old @size() + 1 and 0 <= result < @size()
  claim @value(result) == old value
  claim every id in 0..old @size() {
    identical(@value(id), (old self).value(id)) and identical(@nodes[id], (old @nodes)[id])
  }

  if @values.position(value) is some(id) { return id }
  status: Status = if not keeps_meaning(@value(origin), value) {
    :broken
  } else if @limits.exceeded_by(value, steps) is none {
    :usable
  } else {
    :beyond_limits
  }

  @nodes.push(Node { results: List.filled(@passes.size, none), steps, status })
  @values.put(value)
  @nodes.size - 1
}

// Applies the passes in their listed order, round after round, until they settle, loop, break
// meaning, reach a limit or join a path that has been followed already. Returns the values that
// they were run on.
pub fn Space.follow(edit self, start: Int, keeps_meaning: fn(T, T) -> Bool) -> Set<Int> {
  claim if (old self).judges_by(keeps_meaning) { @judges_by(keeps_meaning) }
  claim @size() <= old @size() + @limits.max_steps + 1
  claim @value(origin) == old @value(origin)

  // The path counts its own changes. One that keeps coming back to values near the sample could
  // otherwise go on almost forever, with each of them within the limits.
  var at = start, changes = 0, visited = Set<Int>()
  while not @nodes[at].is_followed {
    invariant 0 <= changes <= @limits.max_steps + 1 and @size() <= old @size() + changes
    decreases (@limits.max_steps + 1 - changes, Int(not @nodes[at].is_followed))

    @nodes[at].is_followed = true
    spec changes_before = changes
    for pass in 0..@passes.size {
      invariant changes_before <= changes <= @limits.max_steps + 1
        and @size() <= old @size() + changes
      invariant changes > changes_before or @nodes[at].is_followed

      if changes > @limits.max_steps or not @is_usable(at) { return visited }
      visited.add(at)
      next = @apply(at, pass, keeps_meaning)
      if next != at { changes += 1 }
      at = next
    }
  }

  visited
}

// What a pass makes of a value, or none if it hasn't been tried there.
pub fn Space.result(self, from: Int, pass: Int) -> Int? { @nodes[from].results[pass] }

// Whether nothing is left to try on this value: every pass has been tried, or it's broken.
pub fn Space.is_explored(self, id: Int) -> Bool { @nodes[id].is_explored() }

fn Node.is_explored(self) -> Bool { @status == :broken or @results.all(to => to is not none) }

// Whether every value has been explored, so that there are no others to find.
pub fn Space.is_complete(self) -> Bool {
  claim result == every id in 0..@size() { @is_explored(id) }

  @nodes.all(node => node.is_explored())
}

// Whether this value has been explored, and every result followed that isn't broken.
pub fn Space.is_searched(self, id: Int) -> Bool {
  @is_explored(id) and @moves(id).all(move => @nodes[move.to].is_followed or @is_broken(move.to))
}

// Whether it's known that no pass changes this value.
pub fn Space.is_final(self, id: Int) -> Bool { @nodes[id].results.all(to => to == id) }

// The changes that passes are known to make to a value.
pub fn Space.moves(self, from: Int) -> List<Move> {
  claim every move in result { move.from == from and @has_move(move) }
  claim every pass in 0..@passes.size {
    if @result(from, pass) is some(to) and to != from { result.has(Move { from, pass, to }) }
  }

  var moves = List<Move>()
  for pass, known in @nodes[from].results {
    if known is some(to) and to != from { moves.push(Move { from, pass, to }) }
  }

  moves
}

// Groups the values that can all be reached from one another.
pub fn Space.components(self) -> Components { @known_moves().strongly_connected_components() }

// For each value, whether it may lead to one that the search didn't see.
pub fn Space.open_ended(self) -> List<Bool> {
  @known_moves().ancestors(List.filled_by(@size(), id => not @is_explored(id)))
}

fn Space.known_moves(self) -> Graph {
  Graph.filled_by(@size(), (edit edges, id) => {
    for move in @moves(id) { edges.add(move.to) }
  })
}

// Spells out a path of moves with its names and values.
pub fn Space.trace(self, start: Int, moves: [Move]) -> Trace<T> {
  claim result.start == @value(start) and result.steps.size == moves.size
  claim every at, move in moves {
    result.steps[at].pass == @passes[move.pass].name and result.steps[at].value == @value(move.to)
  }

  claim if @is_path(start, moves) { really_happens(@passes, result) }

  prove every move in moves {
    if @has_move(move) { @value(move.to) != @value(move.from) }
  } by {
    has_each_value_once(self, move.from, move.to)
  }

  Trace {
    start: @value(start),
    steps: moves.map(move => Step { pass: @passes[move.pass].name, value: @value(move.to) }),
  }
}

// Whether the values that are marked as broken are just those that fail this check. The sample is
// taken to pass it.
pub spec fn Space.judges_by(self, keeps_meaning: fn(T, T) -> Bool) -> Bool {
  every id in 0..@size() {
    @is_broken(id) == (id != origin and not keeps_meaning(@value(origin), @value(id)))
  }
}

// Whether this is one of the known moves.
pub spec fn Space.has_move(self, move: Move) -> Bool {
  0 <= move.from < @nodes.size
    and 0 <= move.to < @nodes.size
    and 0 <= move.pass < @passes.size
    and move.to != move.from
    and @nodes[move.from].results[move.pass] == move.to
}

// Whether these are known moves, and each begins where the one before it ended.
pub spec fn Space.is_path(self, start: Int, moves: [Move]) -> Bool {
  every at, move in moves {
    @has_move(move) and move.from == if at == 0 { start } else { moves[at - 1].to }
  }
}

// Whether one of the known moves is spelled out by this step.
pub spec fn Space.is_step(self, move: Move, step: Step<T>) -> Bool {
  @has_move(move) and @passes[move.pass].name == step.pass and @value(move.to) == step.value
}

pub spec fn Space.shows_work_for(self, name: Text) -> Bool {
  any move: Move { @has_move(move) and @passes[move.pass].name == name }
}

// Whether this is the number of a value.
pub spec fn Space.holds(self, id: Int, value: T) -> Bool {
  0 <= id < @values.size and @values.key_at(id) == value
}
