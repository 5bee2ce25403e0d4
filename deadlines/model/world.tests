// The calendars, rules and cases that the model's tests draw. Days are numbered from 1 for the
// first day of a season. The events are named n0 and n1, and the deadlines n2 and up.

const month_lengths = [31, 28, 31, 30, 31, 30, 31, 31, 30, 31, 30, 31]
pub const weekdays = ["Monday", "Tuesday", "Wednesday", "Thursday", "Friday", "Saturday", "Sunday"]

// The calendar covers May to August of the first, and December to March of the others.
pub table Season | first_year: Int | first_month: Int | first_weekday: Int {
  summer         | 2027            | 1                | 4
  leap_year      | 2027            | 8                | 6
  leap_century   | 1999            | 8                | 6
  common_century | 2099            | 8                | 5
}

// The calendar is short, so that counts often run off one end or the other.
pub const first_day = 130
pub const last_day = 230

pub type Day = Int where 125 <= it <= 235
pub type Small = Int where 0 <= it <= 12
pub type Weekday = Int where 0 <= it <= 6
pub type Weekend = List<Weekday> where it.size <= 7

pub table Kind | words: Str {
  days         | "calendar days"
  court        | "court days"
  months       | "months"
}

pub table Method | words: Str {
  hand           | "nothing"
  mail           | "5 days"
  courier        | "2 court days"
  federal        | "3 days after rolling"
  abroad         | "1 month"
}

// `source` picks one of the two events or of the rules before this one. If that's a rule, a bare
// leg is just its name.
pub data Leg {
  amount: Small,
  kind: Kind,
  is_forward: Bool,
  source: Small,
  adds_delivery: Bool,
  is_bare: Bool = false,
}

pub type Shape = one(Leg) | earlier(Leg, Leg) | later(Leg, Leg)
pub type Shapes = List<Shape> where it.size <= 5

// An order between two of the events and rules.
pub data Link { first: Small, second: Small, allows_same_day: Bool }
pub type Links = List<Link> where it.size <= 5

// A change to one of the rules. It's granted on one of a few days, so that some are the same.
pub type Act = extend(Small, Kind) | set(Day) | vacate
pub data Edit { target: Small, granted: Small, act: Act }
pub type Edits = List<Edit> where it.size <= 6

// With no `weekend`, the calendar has no "closed" line. The firm has the case's `method`, and every
// other that isn't `dropped`.
pub data World {
  season: Season,
  weekend: Weekend?,
  holidays: List<Day>,
  events: [Day?; 2],
  method: Method?,
  shapes: Shapes,
  links: Links = [],
  edits: Edits = [],
  dropped: List<Method> = [],
}

pub fn World.methods(self) -> List<Method> {
  Method.all.filter(method => method == @method or not @dropped.has(method))
}

// The links, less any that would close a circle, since the rules would then be refused.
pub fn World.orders(self) -> List<Link> {
  var orders = List<Link>()
  for link in @links {
    (first, second) = (link.first % (@shapes.size + 2), link.second % (@shapes.size + 2))
    if not leads(second, first, orders) { orders.push(Link { ..link, first, second }) }
  }

  orders
}

fn leads(from: Int, to: Int, orders: [Link]) -> Bool {
  from == to or orders.any(order => order.first == from and leads(order.second, to, orders))
}

pub fn Leg.size(self) -> Int {
  if @kind is :months { @amount % 3 } else { @amount }
}

pub fn Leg.is_just_a_name(self, known: Int) -> Bool { @is_bare and @source % known >= 2 }

pub fn extension(amount: Small, kind: Kind) -> Leg {
  Leg { amount, kind, is_forward: true, source: 0, adds_delivery: false }
}

// Months are counted from 0 for the season's first.
fn Season.year_and_month(self, month: Int) -> (Int, Int) {
  since_january = @first_month - 1 + month
  (@first_year + since_january / 12, since_january % 12 + 1)
}

fn Season.month_length(self, month: Int) -> Int {
  (year, number) = @year_and_month(month)
  if number == 2 and (year == 2000 or year == 2028) { 29 } else { month_lengths[number - 1] }
}

fn Season.month_and_day(self, day: Int) -> (Int, Int) {
  var month = 0, rest = day
  while rest > @month_length(month) {
    rest -= @month_length(month)
    month += 1
  }

  (month, rest)
}

pub fn Season.months_later(self, day: Int, months: Int) -> Int {
  (month, rest) = @month_and_day(day)
  var total = min(rest, @month_length(month + months))
  for earlier in 0..month + months { total += @month_length(earlier) }
  total
}

pub fn Season.weekday(self, day: Int) -> Int { (@first_weekday + day - 1) % 7 }

pub fn Season.written(self, day: Int) -> Text {
  (month, rest) = @month_and_day(day)
  (year, number) = @year_and_month(month)
  "{year}-{number.zero_pad(2)}-{rest.zero_pad(2)}"
}

pub fn Season.shown(self, day: Int) -> Text { "{weekdays[@weekday(day)][..3]} {@written(day)}" }
