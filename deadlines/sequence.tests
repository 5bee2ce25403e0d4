import ./rulebook { Draft }
import ./samples { date }

fn before(first: Str, second: Str, allows_same_day: Bool = false) -> Order {
  Order { first, second, allows_same_day }
}

// Gives a, b, c and d these days of March.
fn conflicts_of(
  orders: List<Order>,
  days: [Int?],
  limits: Map<Text, Limits> = Map(),
) -> List<Conflict> {
  names: List<Text> = ["a", "b", "c", "d"]
  book = Rulebook.new(Draft { events: names, orders }) catch _ { panic("the orders are valid") }
  var dates = Map<Text, Date>()
  for at, day in days {
    dates[names[at]] = date("2027-03-01").with_day(day else continue)
  }

  find_conflicts(book, dates, limits)
}

test "an order says whether the same day will do" {
  expect conflicts_of([before("a", "b")], [1, 2]) == []
  expect conflicts_of([before("a", "b")], [2, 2]).size == 1
  expect conflicts_of([before("a", "b", allows_same_day: true)], [2, 2]) == []
  expect conflicts_of([before("a", "b", allows_same_day: true)], [3, 2]).size == 1
}

test "an unknown date needs room between its neighbors" {
  orders: List<Order> = [before("b", "c"), before("a", "b")]
  expect conflicts_of(orders, [1, none, 3]) == []
  expect conflicts_of(orders, [1, none, 2]) == [
    Conflict {
      first: Dated { name: "a", date: date("2027-03-01") },
      second: Dated { name: "c", date: date("2027-03-02") },
      least_days: 2,
      through: "b",
    },
  ]
}

test "a broken limit doesn't hide a date beyond it that's too soon as well" {
  limits = Map<Text, Limits>.of_pairs([("b", Limits { latest: date("2027-03-05") })])
  conflicts = conflicts_of([before("a", "b"), before("b", "c")], [9, none, 8], limits)
  expect conflicts.map(each => each.second) == [
    Dated { name: "b", date: date("2027-03-05"), is_limit: true },
    Dated { name: "c", date: date("2027-03-08") },
  ]
}

type Link = unordered | strictly_before | on_or_before
type Day = Int where 4 <= it <= 7

test "there's a conflict just when no choice of the unknown dates keeps every order" (
  links: [Link; 6],
  known: [Day?; 4],
) {
  // These are listed against the order in which they have to be followed.
  pairs = [(2, 3), (1, 3), (0, 3), (1, 2), (0, 2), (0, 1)]
  names = ["a", "b", "c", "d"]
  var orders = List<Order>()
  for at, (first, second) in pairs {
    if links[at] != :unordered {
      orders.push(before(names[first], names[second], links[at] == :on_or_before))
    }
  }

  // Days 1 to 10 leave room for three unknown dates on either side of a known one.
  var has_solution = false
  for code in 0..10_000 {
    days = [code % 10 + 1, code / 10 % 10 + 1, code / 100 % 10 + 1, code / 1000 + 1]
    var fits = true
    for at, day in known { fits = fits and (day else days[at]) == days[at] }
    if not fits { continue }
    for at, (first, second) in pairs {
      if links[at] == :strictly_before and days[first] >= days[second] { fits = false }
      if links[at] == :on_or_before and days[first] > days[second] { fits = false }
    }

    if fits {
      has_solution = true
      break
    }
  }

  expect conflicts_of(orders, known.map(day => day.map(n => Int(n)))).is_empty() == has_solution
}
