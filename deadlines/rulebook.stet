// A firm's rules, checked as a whole and put in the order in which they can be applied.

pub module

import graph
import ./counting { Delivery }
import ./step { Direction, Period }

// Counts from an event or a deadline. `delivery_of` names the event whose delivery method adds
// days. In a backward count that isn't `from`, since it's the notice that is mailed, and not the
// hearing.
pub data Count { period: Period, direction: Direction, from: Text, delivery_of: Text? = none }

// A term can't be a bare event, which may fall on a closed day, with nothing to say which way to
// roll it. A count of 0 days does say.
pub type Term = count(Count) | deadline(Text)

pub type Choice = earlier | later
pub type Formula = single(Term) | choice(Choice, Term, Term)
pub data Rule { name: Text, formula: Formula }

// The event or deadline whose date the term needs.
pub fn Term.source(self) -> Str {
  match self {
    :count(count) => count.from
    :deadline(name) => name
  }
}

pub fn Formula.terms(self) -> List<Term> {
  match self {
    :single(term) => [term]
    :choice(_, first, second) => [first, second]
  }
}

// One event or deadline has to come before another.
pub data Order { first: Text, second: Text, allows_same_day: Bool = false }

// Rules as the firm wrote them, in any order.
pub data Draft {
  events: List<Text> = [],
  deliveries: List<Delivery> = [],
  rules: List<Rule> = [],
  orders: List<Order> = [],
}

pub type RulesError =
  | duplicate_name(Text)
  | duplicate_method(Text)
  | undefined(rule: Text, name: Text)
  | not_an_event(rule: Text, name: Text)
  | bare_event(rule: Text, name: Text)
  | circular_rules(List<Text>)  // Each depends on the next, and the last on the first.
  | undefined_in_order(Text)
  | circular_orders(List<Text>)  // Each comes after the next, and the last after the first.

pub RulesError is Shown {
  fn text(self) -> Text {
    match self {
      :duplicate_name(name) => "{name} is defined twice"
      :duplicate_method(method) => "the delivery method {method} is defined twice"
      :undefined(rule, name) => "{rule} depends on {name}, which isn't an event or a deadline"
      :not_an_event(rule, name) =>
        "{rule} adds days for the delivery of {name}, which isn't an event"
      :bare_event(rule, name) => "{rule} uses the event {name} as a deadline, but it may fall on a "
        + "closed day: write \"0 days after {name}\" or \"0 days before {name}\""
      :circular_rules(names) => "circular rules: {loop_text(names, "depends on")}"
      :undefined_in_order(name) => "an order names {name}, which isn't an event or a deadline"
      :circular_orders(names) => "circular orders: {loop_text(names, "comes after")}"
    }
  }
}

fn loop_text(names: [Text], link: Str) -> Text {
  "{names[0]} {link} {(names[1..] + names[..1]).join(", which {link} ")}"
}

// Each rule has a name of its own, and needs only events and the rules before it.
pub type Rulebook {
  pub readonly events: Set<Text>,
  pub readonly deliveries: Map<Text, Delivery>,
  pub readonly rules: List<Rule>,
  pub readonly positions: Map<Text, Int>,  // Where each rule is in `rules`.
  pub readonly orders: List<Order>,  // Those that lead to a name come before those that leave it.
}
  where every at, rule in rules {
    positions.get(rule.name) == at
      and not events.has(rule.name)
      and every term in rule.formula.terms() {
        (term is :count(_) and events.has(term.source()))
          or (positions.get(term.source()) is some(earlier)
            and 0 <= earlier < at
            and rules[earlier].name == term.source())
      }
  }

pub fn Rulebook.new(draft: Draft) -> Rulebook fails RulesError {
  var events = Set<Text>(), formulas = Map<Text, Formula>(), deliveries = Map<Text, Delivery>()
  for event in draft.events {
    if events.has(event) { fail :duplicate_name(event) }
    events.add(event)
  }

  for rule in draft.rules {
    if events.has(rule.name) or formulas.has(rule.name) { fail :duplicate_name(rule.name) }
    formulas[rule.name] = rule.formula
  }

  for delivery in draft.deliveries {
    if deliveries.has(delivery.method) { fail :duplicate_method(delivery.method) }
    deliveries[delivery.method] = delivery
  }

  rules = in_dependency_order(events, formulas)
  var positions = Map<Text, Int>()
  for at, rule in rules { positions[rule.name] = at }
  orders = in_time_order(draft.orders, name => events.has(name) or formulas.has(name))
  Rulebook { events, deliveries, rules, positions, orders }
}

fn in_dependency_order(events: Set<Text>, formulas: Map<Text, Formula>) -> List<Rule>
    fails RulesError {
  var needs = List<(Text, Text)>()
  for name, formula in formulas {
    for term in formula.terms() {
      source = term.source()
      if formulas.has(source) {
        needs.push((name, source))
      } else if not events.has(source) {
        fail :undefined(name, source)
      } else if term is :deadline(_) {
        fail :bare_event(name, source)
      }

      if term is :count(Count { delivery_of: some(event), .. }) and not events.has(event) {
        fail :not_an_event(name, event)
      }
    }
  }

  match graph.dependency_order(formulas.keys(), needs) {
    :sorted(names) => names.map(name => Rule { name, formula: formulas[name] })
    :cycle(names) => fail :circular_rules(names)
  }
}

fn in_time_order(orders: [Order], is_defined: fn(Str) -> Bool) -> List<Order> fails RulesError {
  var names = Set<Text>()
  for order in orders {
    for name in [order.first, order.second] {
      if not is_defined(name) { fail :undefined_in_order(name) }
      names.add(name)
    }
  }

  match graph.dependency_order(names.keys(), orders.map(order => (order.second, order.first))) {
    :sorted(sorted) => {
      var ranks = Map<Text, Int>()
      for rank, name in sorted { ranks[name] = rank }
      orders.sorted_by(order => ranks[order.first])
    }
    :cycle(circle) => fail :circular_orders(circle)
  }
}
