fn day_after(from: Str, delivery_of: Text? = none) -> Term {
  period = Period { amount: 1, unit: :calendar_days }
  :count(Count { period, direction: :forward, from, delivery_of })
}

fn rule(name: Str, term: Term) -> Rule { Rule { name, formula: :single(term) } }

// The rules' names in order, or why they're refused.
fn verdict(rules: List<Rule>) -> Text {
  book = Rulebook.new(Draft { events: ["served"], rules }) catch e { return "{e}" }
  book.rules.map(each => each.name).join(" ")
}

test "a rule comes after those that it depends on" {
  last = Rule { name: "c", formula: :choice(:later, :deadline("a"), day_after("b")) }
  expect verdict([last, rule("b", day_after("a")), rule("a", day_after("served"))]) == "a b c"
  expect verdict([]) == ""
}

test "circular rules are refused by name, without those that only lead into the circle" {
  expect verdict([rule("a", day_after("a"))]) == "circular rules: a depends on a"
  expect verdict([
    rule("outside", day_after("a")),
    rule("a", day_after("b")),
    Rule { name: "b", formula: :choice(:earlier, day_after("served"), :deadline("c")) },
    rule("c", day_after("a")),
  ]) == "circular rules: a depends on b, which depends on c, which depends on a"
}

test "a name has one meaning" {
  first = rule("a", day_after("served"))
  expect verdict([first, first]) == "a is defined twice"
  expect verdict([rule("served", day_after("served"))]) == "served is defined twice"
  expect Rulebook.new(Draft { events: ["trial", "trial"] }) fails :duplicate_name("trial")

  mail = Delivery { method: "mail", extra: Period { amount: 3, unit: :calendar_days } }
  expect Rulebook.new(Draft { deliveries: [mail, mail] }) fails :duplicate_method("mail")
}

test "a rule can only name what's defined, and of the right kind" {
  expect verdict([rule("a", day_after("servd"))])
    == "a depends on servd, which isn't an event or a deadline"
  expect verdict([rule("a", day_after("served", delivery_of: "a"))])
    == "a adds days for the delivery of a, which isn't an event"
  expect verdict([rule("a", :deadline("served"))])
    .starts_with("a uses the event served as a deadline")
}

test "orders can't be circular, or name what isn't defined" {
  orders: List<Order> = [Order { first: "a", second: "b" }, Order { first: "b", second: "a" }]
  expect Rulebook.new(Draft { events: ["a", "b"], orders }) fails :circular_orders(["a", "b"])
  expect Rulebook.new(Draft { events: ["a"], orders }) fails :undefined_in_order("b")
}

type Name = a | b | c | d

test "rules are refused just when they're circular, and the names given form a circle" (
  sources: [(Name?, Name?); 4],
) {
  rules = Name.all.map(name => {
    (first, second) = sources[Int(name)]
    formula = Formula.choice(
      :later,
      day_after(first?.name else "served"),
      day_after(second?.name else "served"),
    )
    Rule { name: name.name, formula }
  })

  book = Rulebook.new(Draft { events: ["served"], rules }) catch e {
    :circular_rules(names) = e else panic("nothing else is wrong")
    expect names.size > 0 and Set.of(names).size == names.size
    for at, name in names {
      next = names[(at + 1) % names.size]
      expect rules.any(each => each.name == name and each.formula.terms().has(day_after(next)))
    }

    return
  }

  expect book.rules.sorted_by(each => each.name[..]) == rules
  for at, each in book.rules {
    expect book.rules[at..].all(later => not each.formula.terms().has(day_after(later.name)))
  }
}
