type Chain = Int where 0 <= it < 3
type Step = push(Chain) | pop(Chain) | remove(Chain, u8)

test "each chain behaves like a list" (steps: List<Step>) {
  var chains = Chains<Int>.new(3, -1), model = List.filled(3, List<(Int, Link)>())
  for item, step in steps {
    match step {
      :push(chain) => model[chain].push((item, chains.push(chain, item)))
      :pop(chain) => {
        expected = if model[chain].is_empty() { none } else { some(model[chain].remove(0).0) }
        expect chains.pop(chain) == expected
      }
      :remove(chain, pick) => if not model[chain].is_empty() {
        chains.remove(chain, model[chain].remove(Int(pick) % model[chain].size).1)
      }
    }

    expect chains.item_count == model.sum(items => items.size)
    for chain, items in model {
      expect chains.second(chain) == items.get(1).map(it => it.0)
      expect items.all(((_, link)) => chains.is_alone(link) == (items.size == 1))
    }
  }

  for chain, items in model {
    for (item, _) in items { expect chains.pop(chain) == item }
    expect chains.is_empty(chain)
  }
}

test "a steady turnover needs no more nodes" {
  var chains = Chains<Int>.new(1, -1)
  for item in 0..1000 { chains.remove(0, chains.push(0, item)) }
  expect chains.nodes.size == 2 and chains.vacant_count() == 1
}
