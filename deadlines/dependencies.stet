// Puts numbered items after those that they need, or finds a circle among them.
//
// `graph.dependency_order` gives the same order, but it claims nothing about its answer, and it
// isn't proved not to panic.

// `ranks` says where each item is in `items`.
pub data Sorted { items: List<Size>, ranks: List<Size> }

// Each item needs the next, and the last needs the first.
pub data Circle { items: List<Size> }

type Mark = unseen | on_path(depth: Size) | placed

// The first `done` of the item's needs are placed.
data Visit { item: Size, done: Size }

// `needs[item]` lists the items that have to come before it. The search is depth first, and keeps
// its own path, so a long chain can't overflow the stack.
pub fn sort(needs: [List<Size>]) -> Sorted fails Circle {
  proved require every list in needs {
    every need in list { need < needs.size }
  }

  claim if succeeds { result.is_right(needs) }
  claim if fails circle { circle.is_in(needs) }

  var marks = List.filled(needs.size, Mark.unseen), path = List<Visit>()
  var items = List<Size>(), ranks = List<Size>.filled(needs.size, 0)
  for root in 0..needs.size {
    invariant marks.size == needs.size and ranks.size == needs.size
    invariant path.is_empty() and every mark in marks { mark is not :on_path(_) }
    invariant every item in 0..root { marks[item] is :placed }
    invariant are_placed(needs, marks, items, ranks)

    if marks[root] is :placed { continue }
    marks[root] = :on_path(0)
    path.push(Visit { item: root, done: 0 })
    while not path.is_empty() {
      invariant marks.size == needs.size and ranks.size == needs.size
      invariant every earlier in 0..root { marks[earlier] is :placed }
      invariant marks[root] is not :unseen
      invariant are_placed(needs, marks, items, ranks)
      invariant is_path(needs, marks, path)
      decreases (marks.count(mark => mark is :unseen), path.size, needs_left(needs, path))

      Visit { item, done } = path[path.size - 1]
      if done == needs[item].size {
        marks[item] = :placed
        ranks[item] = items.size
        items.push(item)
        _ = path.pop()
        continue
      }

      need = needs[item][done]
      match marks[need] {
        :placed => path[path.size - 1].done += 1
        :on_path(depth) => fail Circle { items: path[depth..].map(visit => visit.item) }
        :unseen => {
          marks[need] = :on_path(path.size)
          path.push(Visit { item: need, done: 0 })
        }
      }
    }
  }

  Sorted { items, ranks }
}

// Every item is listed once, after all that it needs.
pub spec fn Sorted.is_right(self, needs: [List<Size>]) -> Bool {
  @ranks.size == needs.size
    and (every rank, item in @items { item < needs.size and @ranks[item] == rank })
    and every item, rank in @ranks {
      rank < @items.size
        and @items[rank] == item
        and every need in needs[item] { need < needs.size and @ranks[need] < rank }
    }
}

// The circle is a real one, and passes through no item twice.
pub spec fn Circle.is_in(self, needs: [List<Size>]) -> Bool {
  @items.size > 0
    and (every item in @items { item < needs.size })
    and (every at in 1..@items.size { needs[@items[at - 1]].has(@items[at]) })
    and needs[@items[@items.size - 1]].has(@items[0])
    and every at in 0..@items.size {
      every earlier in 0..at { @items[earlier] != @items[at] }
    }
}

spec fn are_placed(needs: [List<Size>], marks: [Mark], items: [Size], ranks: [Size]) -> Bool {
  marks.size == needs.size
    and ranks.size == needs.size
    and (every rank, item in items {
      item < needs.size and marks[item] is :placed and ranks[item] == rank
    })
    and every item, mark in marks {
      if mark is :placed {
        ranks[item] < items.size and items[ranks[item]] == item and every need in needs[item] {
          need < needs.size and marks[need] is :placed and ranks[need] < ranks[item]
        }
      }
    }
}

spec fn is_path(needs: [List<Size>], marks: [Mark], path: [Visit]) -> Bool {
  marks.size == needs.size
    and (every depth, visit in path {
      visit.item < needs.size
        and marks[visit.item] == :on_path(depth)
        and visit.done <= needs[visit.item].size
        and every at in 0..visit.done {
          needs[visit.item][at] < needs.size and marks[needs[visit.item][at]] is :placed
        }
    })
    and (every depth in 1..path.size { needs[path[depth - 1].item].has(path[depth].item) })
    and every item, mark in marks {
      if mark is :on_path(depth) { depth < path.size and path[depth].item == item }
    }
}

spec fn needs_left(needs: [List<Size>], path: [Visit]) -> Int {
  visit = path.last() else return 0
  (needs.get(visit.item)?.size else 0) - visit.done
}
