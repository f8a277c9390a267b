import ../tests/fixtures { any_meaning, defaults }

fn appended(text: Text, suffix: Str) -> Text { text + suffix }

// No two sequences of these passes make the same value, so only the limits can end a search.
fn appenders() -> List<Pass<Text>> {
  ["a", "b", "c"].map(letter => Pass<Text> { name: letter, apply: appended(_, letter) })
}

test "max_followed limits the values that each search makes, apart from finishing a path" {
  max_followed = each(1, 100, 300)
  limits = Limits { ..defaults, max_steps: 20, max_explored: 30, max_followed }
  made = explore(appenders(), "", any_meaning, limits).size() - 1

  // There are two searches, and the listed order's path.
  path = limits.max_steps + 1
  expect 2 * max_followed <= made <= 2 * (3 * limits.max_explored + max_followed + path) + path
}

test "max_explored limits the values that each search tries every pass on" {
  max_explored = each(1, 4, 10)
  limits = Limits { ..defaults, max_steps: 50, max_explored, max_followed: 1 }
  space = explore(appenders(), "", any_meaning, limits)
  expect List.filled_by(space.size(), id => id).count(id => space.is_explored(id))
    == 2 * max_explored
}
