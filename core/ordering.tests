test "max_orders limits the orders that are tried" {
  var tried = 0
  max_orders = each(1, 10, 500)
  choice = choose_order(8, [], max_orders, _ => {
    tried += 1
    Cost { most_rounds: 2 }
  })

  // The listed order and the one with enablers first are tried besides.
  expect tried == max_orders + 2 and not choice.is_best
}

test "every order is tried when max_orders is just enough" {
  var tried = Set<List<Int>>()
  choice = choose_order(5, [], 120, order => {
    tried.add(order)
    Cost { most_rounds: 2 }
  })

  expect tried.size == 120 and choice.is_best and choice.order == [0, 1, 2, 3, 4]
}

// Fewer unsettled samples count for most, and the total rounds for least.
expect Cost { most_rounds: 9, total_rounds: 9 } < Cost { unsettled: 1 }
expect Cost { most_rounds: 2, total_rounds: 9 } < Cost { most_rounds: 3, total_rounds: 3 }
