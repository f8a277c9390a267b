import ../tests/fixtures { any_size }
import ./exploring { explore }
import ./limits { Limits }
import ./routes { all_routes }

fn with_bit(n: Int, bit: Int) -> Int { n | bit }

test "the search asks about each value's meaning once, however many ways lead to it" {
  passes = [1, 2, 4].map(bit => Pass<Int> { name: "{bit}", apply: with_bit(_, bit) })
  limits = Limits<Int> { is_small_enough: any_size }
  var asked = List<Int>()
  space = explore(passes, 0, (_, value) => {
    asked.push(value)
    value != 7
  }, limits)

  found = find_breaks(space, all_routes(space, origin), 0, (_, _) => panic("asked again"))
  expect found.size == 3 and asked.sorted() == [1, 2, 3, 4, 5, 6, 7]
}
