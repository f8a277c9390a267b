import ../tests/fixtures { any_meaning, any_size }

fn plus(n: Int, amount: Int) -> Int { n + amount }

fn counting_space(max_steps: Int) -> Space<Int> {
  passes: List<Pass<Int>> = [
    Pass { name: "one", apply: plus(_, 1) },
    Pass { name: "hundred", apply: plus(_, 100) },
  ]

  Space.new(passes, 0, Limits<Int> { max_steps, is_small_enough: any_size })
}

test "passes are run on a followed path until it has made more than max_steps changes" {
  var space = counting_space(3)
  visited = space.follow(origin, any_meaning)
  expect visited.map(id => space.value(id)) == [0, 1, 101, 102]
}

test "a value is searched once every pass has been tried on it, and each result followed" {
  var space = counting_space(5)
  one = space.apply(origin, 0, any_meaning)
  _ = space.follow(one, any_meaning)
  expect not space.is_searched(origin)

  hundred = space.apply(origin, 1, any_meaning)
  expect space.is_explored(origin) and not space.is_searched(origin)

  _ = space.follow(hundred, any_meaning)
  expect space.is_searched(origin)
}

fn is_below_100(_sample: Int, value: Int) -> Bool { value < 100 }

test "a broken result needs no following, and a path that reaches one ends there" {
  var space = counting_space(5)
  hundred = space.apply(origin, 1, is_below_100)
  expect space.is_broken(hundred) and space.is_explored(hundred) and not space.is_final(hundred)

  one = space.apply(origin, 0, is_below_100)
  visited = space.follow(one, is_below_100)
  expect visited.map(id => space.value(id)) == [1, 2] and space.is_searched(origin)
}
