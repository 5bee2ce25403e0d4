// A firm's rules, checked as a whole and put in the order in which they can be applied.

pub module

import ./counting { Delivery }
import ./dependencies
import ./step { Direction, Period }

// Counts from an event or a deadline. `delivery_of` names the event whose delivery method adds
// days. In a backward count that isn't `from`, since it's the notice that is mailed, and not the
// hearing.
pub data Count { period: Period, direction: Direction, from: Text, delivery_of: Text? = none }

// A term can't be a bare event, which may fall on a closed day, with nothing to say which way to
// roll it. A count of 0 days does say.
pub type Term = count(Count) | deadline(Text)

pub type Choice = earlier | later
pub type Formula = single(Term) | choice(Choice, Term, Term)
pub data Rule { name: Text, formula: Formula }

// The event or deadline whose date the term needs.
pub fn Term.source(self) -> Str {
  // The claims of `derive` rely on this function, so it has its own.
  claim if self is :count(count) { result == count.from }
  claim if self is :deadline(name) { result == name }

  match self {
    :count(count) => count.from
    :deadline(name) => name
  }
}

pub fn Formula.terms(self) -> List<Term> {
  match self {
    :single(term) => [term]
    :choice(_, first, second) => [first, second]
  }
}

// One event or deadline has to come before another.
pub data Order { first: Text, second: Text, allows_same_day: Bool = false }

// Rules as the firm wrote them, in any order.
pub data Draft {
  events: List<Text> = [],
  deliveries: List<Delivery> = [],
  rules: List<Rule> = [],
  orders: List<Order> = [],
}

pub type Circle = List<Text> where it.size > 0

pub type RulesError =
  | duplicate_name(Text)
  | duplicate_method(Text)
  | undefined(rule: Text, name: Text)
  | not_an_event(rule: Text, name: Text)
  | bare_event(rule: Text, name: Text)
  | circular_rules(Circle)  // Each depends on the next, and the last on the first.
  | undefined_in_order(Text)
  | circular_orders(Circle)  // Each comes after the next, and the last after the first.

pub RulesError is Shown {
  fn text(self) -> Text {
    match self {
      :duplicate_name(name) => "{name} is defined twice"
      :duplicate_method(method) => "the delivery method {method} is defined twice"
      :undefined(rule, name) => "{rule} depends on {name}, which isn't an event or a deadline"
      :not_an_event(rule, name) =>
        "{rule} adds days for the delivery of {name}, which isn't an event"
      :bare_event(rule, name) => "{rule} uses the event {name} as a deadline, but it may fall on a "
        + "closed day: write \"0 days after {name}\" or \"0 days before {name}\""
      :circular_rules(names) => "circular rules: {loop_text(names, "depends on")}"
      :undefined_in_order(name) => "an order names {name}, which isn't an event or a deadline"
      :circular_orders(names) => "circular orders: {loop_text(names, "comes after")}"
    }
  }
}

fn loop_text(names: Circle, link: Str) -> Text {
  "{names[0]} {link} {(names[1..] + names[..1]).join(", which {link} ")}"
}

// The draft really has this fault.
pub spec fn RulesError.is_true_of(self, draft: Draft) -> Bool {
  match self {
    :duplicate_name(name) =>
      draft.events.count_of(name) + draft.rules.count(rule => rule.name == name) >= 2
    :duplicate_method(method) => draft.deliveries.count(each => each.method == method) >= 2
    :undefined(rule, name) => draft.has_dependency(rule, name) and not draft.defines(name)
    :not_an_event(rule, name) => not draft.events.has(name) and any each in draft.rules {
      each.name == rule
        and any term in each.formula.terms() { term is :count(count) and count.delivery_of == name }
    }
    :bare_event(rule, name) => draft.events.has(name) and any each in draft.rules {
      each.name == rule
        and any term in each.formula.terms() { term is :deadline(used) and used == name }
    }
    :circular_rules(names) => are_distinct(names)
      and names.size > 0
      and (every at in 1..names.size { draft.has_dependency(names[at - 1], names[at]) })
      and draft.has_dependency(names[names.size - 1], names[0])
    :undefined_in_order(name) => not draft.defines(name)
      and any order in draft.orders { order.first == name or order.second == name }
    :circular_orders(names) => are_distinct(names)
      and names.size > 0
      and (every at in 1..names.size { draft.has_order(names[at], names[at - 1]) })
      and draft.has_order(names[0], names[names.size - 1])
  }
}

spec fn Draft.defines(self, name: Text) -> Bool {
  @events.has(name) or any rule in @rules { rule.name == name }
}

spec fn Draft.has_dependency(self, name: Text, source: Text) -> Bool {
  any rule in @rules {
    rule.name == name and any term in rule.formula.terms() { term.source() == source }
  }
}

spec fn Draft.has_order(self, first: Text, second: Text) -> Bool {
  any order in @orders { order.first == first and order.second == second }
}

spec fn are_distinct(names: [Text]) -> Bool {
  every at in 0..names.size {
    every earlier in 0..at { names[earlier] != names[at] }
  }
}

// Each rule has a name of its own, and needs only events and the rules before it.
pub type Rulebook {
  pub readonly events: Set<Text>,
  pub readonly deliveries: Map<Text, Delivery>,
  pub readonly rules: List<Rule>,
  pub readonly positions: Map<Text, Int>,  // Where each rule is in `rules`.
  pub readonly orders: List<Order>,  // Those that lead to a name come before those that leave it.
}
  claim are_in_dependency_order(@rules, @positions, @events)
  claim lists_only_rules(@positions, @rules)
  claim are_in_time_order(@orders)

pub spec fn lists_only_rules(positions: Map<Text, Int>, rules: [Rule]) -> Bool {
  every name, at in positions { 0 <= at < rules.size and rules[at].name == name }
}

pub spec fn are_in_time_order(orders: [Order]) -> Bool {
  every at, order in orders {
    every later in at..orders.size { orders[later].second != order.first }
  }
}

pub spec fn are_in_dependency_order(
  rules: [Rule],
  positions: Map<Text, Int>,
  events: Set<Text>,
) -> Bool {
  every at, rule in rules {
    positions.get(rule.name) == at
      and not events.has(rule.name)
      and every term in rule.formula.terms() {
        (term is :count(_) and events.has(term.source()))
          or (positions.get(term.source()) is some(earlier)
            and 0 <= earlier < at
            and rules[earlier].name == term.source())
      }
  }
}

pub fn Rulebook.new(draft: Draft) -> Rulebook fails RulesError {
  // Nothing is dropped, changed or made up.
  claim if succeeds {
    has_just(result.events, draft.events)
      and has_just_methods(result.deliveries, draft.deliveries)
      and have_same_rules(result.rules, draft.rules)
      and is_permutation(result.orders, draft.orders)
  }

  // Rules are only refused for a fault that they have, and a circle is told by its own names.
  claim if fails error { error.is_true_of(draft) }

  var events = Set<Text>(), numbers = Map<Text, Size>(), deliveries = Map<Text, Delivery>()
  for at, event in draft.events {
    invariant has_just(events, draft.events[..at])

    if events.has(event) { fail :duplicate_name(event) }
    events.add(event)
  }

  for at, rule in draft.rules {
    invariant are_numbered(draft.rules, at, numbers, events)

    if events.has(rule.name) or numbers.has(rule.name) { fail :duplicate_name(rule.name) }
    numbers[rule.name] = at
  }

  for at, delivery in draft.deliveries {
    invariant has_just_methods(deliveries, draft.deliveries[..at])

    if deliveries.has(delivery.method) { fail :duplicate_method(delivery.method) }
    deliveries[delivery.method] = delivery
  }

  (rules, positions) = in_dependency_order(draft, numbers, events)
  orders = in_time_order(draft, numbers, events)
  Rulebook { events, deliveries, rules, positions, orders }
}

pub spec fn has_just(events: Set<Text>, listed: [Text]) -> Bool {
  (every event in listed { events.has(event) }) and every event in events { listed.has(event) }
}

pub spec fn has_just_methods(deliveries: Map<Text, Delivery>, listed: [Delivery]) -> Bool {
  (every delivery in listed { deliveries.get(delivery.method) == delivery })
    and every method, delivery in deliveries { delivery.method == method and listed.has(delivery) }
}

pub spec fn have_same_rules(rules: [Rule], listed: [Rule]) -> Bool {
  (every rule in listed { rules.has(rule) }) and every rule in rules { listed.has(rule) }
}

// `numbers` says where each of the first `done` rules is, and none has an event's name.
spec fn are_numbered(
  rules: [Rule],
  done: Int,
  numbers: Map<Text, Size>,
  events: Set<Text>,
) -> Bool {
  done <= rules.size
    and (every at in 0..done {
      numbers.get(rules[at].name) == at and not events.has(rules[at].name)
    })
    and every name, at in numbers { at < done and rules[at].name == name }
}

// Returns the rules in order, and where each is.
fn in_dependency_order(
  draft: Draft,
  numbers: Map<Text, Size>,
  events: Set<Text>,
) -> (List<Rule>, Map<Text, Int>) fails RulesError {
  proved require has_just(events, draft.events)
  proved require are_numbered(draft.rules, draft.rules.size, numbers, events)

  claim if succeeds { are_in_dependency_order(result.0, result.1, events) }
  claim if succeeds { lists_only_rules(result.1, result.0) }
  claim if succeeds { have_same_rules(result.0, draft.rules) }
  claim if fails error { error.is_true_of(draft) }

  rules = draft.rules
  var needs = List<List<Size>>()
  for at, rule in rules {
    invariant needs.size == at
    invariant every done in 0..at {
      are_needs_of(needs[done], rules[done].formula.terms(), numbers, events)
    }

    needs.push(needs_of(rule, numbers, events))
  }

  prove every item, list in needs {
    every need in list {
      need < rules.size and draft.has_dependency(rules[item].name, rules[need].name)
    }
  }

  sorted = dependencies.sort(needs) catch circle {
    fail :circular_rules(circle.items.map(item => rules[item].name))
  }

  var positions = Map<Text, Int>()
  for at, rule in rules {
    invariant every done in 0..at { positions.get(rules[done].name) == sorted.ranks[done] }
    invariant every name, rank in positions {
      0 <= rank < sorted.items.size and rules[sorted.items[rank]].name == name
    }

    positions[rule.name] = sorted.ranks[at]
  }

  (sorted.items.map(item => rules[item]), positions)
}

// The numbers of the rules that this one depends on.
fn needs_of(rule: Rule, numbers: Map<Text, Size>, events: Set<Text>) -> List<Size>
    fails RulesError {
  claim if succeeds { are_needs_of(result, rule.formula.terms(), numbers, events) }
  claim if fails error {
    any term in rule.formula.terms() { is_fault_of(error, rule.name, term, numbers, events) }
  }

  var needs = List<Size>()
  terms = rule.formula.terms()
  for at, term in terms {
    invariant are_needs_of(needs, terms[..at], numbers, events)

    source = term.source()
    if numbers.get(source) is some(number) {
      needs.push(number)
    } else if not events.has(source) {
      fail :undefined(rule.name, source)
    } else if term is :deadline(_) {
      fail :bare_event(rule.name, source)
    }

    if term is :count(Count { delivery_of: some(event), .. }) and not events.has(event) {
      fail :not_an_event(rule.name, event)
    }
  }

  needs
}

spec fn is_fault_of(
  error: RulesError,
  rule: Text,
  term: Term,
  numbers: Map<Text, Size>,
  events: Set<Text>,
) -> Bool {
  match error {
    :undefined(of, name) =>
      of == rule and name == term.source() and not numbers.has(name) and not events.has(name)
    :bare_event(of, name) =>
      of == rule and term is :deadline(used) and used == name and events.has(name)
    :not_an_event(of, name) =>
      of == rule and term is :count(count) and count.delivery_of == name and not events.has(name)
    else => false
  }
}

spec fn are_needs_of(
  needs: [Size],
  terms: [Term],
  numbers: Map<Text, Size>,
  events: Set<Text>,
) -> Bool {
  (every term in terms {
    match numbers.get(term.source()) {
      some(number) => needs.has(number)
      none => term is :count(_) and events.has(term.source())
    }
  })
    and every need in needs {
      any term in terms { numbers.get(term.source()) == need }
    }
}

fn in_time_order(draft: Draft, rule_numbers: Map<Text, Size>, events: Set<Text>) -> List<Order>
    fails RulesError {
  proved require has_just(events, draft.events)
  proved require are_numbered(draft.rules, draft.rules.size, rule_numbers, events)

  claim if succeeds {
    is_permutation(result, draft.orders) and are_in_time_order(result)
  }

  claim if fails error { error.is_true_of(draft) }

  orders = draft.orders
  var names = List<Text>(), numbers = Map<Text, Size>(), needs = List<List<Size>>()
  for at, order in orders {
    invariant every done in 0..at {
      numbers.get(orders[done].first) is some(first)
        and numbers.get(orders[done].second) is some(second)
        and second < needs.size
        and needs[second].has(first)
    }

    invariant needs.size == names.size
    invariant every name, number in numbers { number < names.size and names[number] == name }
    invariant every number, name in names { numbers.get(name) == number }
    invariant every item, list in needs {
      every need in list {
        need < needs.size and draft.has_order(names[need], names[item])
      }
    }

    for name in [order.first, order.second] {
      if not events.has(name) and not rule_numbers.has(name) { fail :undefined_in_order(name) }
      if numbers.has(name) { continue }
      numbers[name] = names.size
      names.push(name)
      needs.push([])
    }

    needs[numbers[order.second]].push(numbers[order.first])
  }

  sorted = dependencies.sort(needs) catch circle {
    fail :circular_orders(circle.items.map(item => names[item]))
  }

  prove every order in orders {
    sorted.ranks[numbers[order.first]] < sorted.ranks[numbers[order.second]]
  }

  orders.sorted_by(order => sorted.ranks[numbers[order.first]])
}
