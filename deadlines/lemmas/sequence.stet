// What the search for conflicts knows of its floors.

part of sequence

spec fn gives_floor(
  chain: Chain,
  name: Text,
  floor: Floor,
  orders: [Order],
  dates: Map<Text, Date>,
) -> Bool {
  dates.get(floor.origin.name) == floor.origin.date
    and chain.links(floor.origin.name, name, orders, dates)
    and chain.least_days() == floor.days
}
