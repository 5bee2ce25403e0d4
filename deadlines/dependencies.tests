import graph

type Item = Int where 0 <= it < 6
type Links = List<(Item, Item)> where it.size <= 9

test "the order is the one that the graph package finds" (links: Links) {
  var needs = List.filled(6, List<Size>())
  for (item, need) in links { needs[item].push(need) }
  expected = graph.dependency_order([0, 1, 2, 3, 4, 5], links.map(((a, b)) => (Int(a), Int(b))))
  sorted = sort(needs) catch _ {
    // Where there are several circles, the two may name different ones.
    expect expected is :cycle(_)
    return
  }

  expect expected == :sorted(sorted.items.map(item => Int(item)))
}
