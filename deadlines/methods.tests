import ./samples { court, date }
import ./step { Unit }

fn adding(method: Str, amount: Size, unit: Unit = :calendar_days) -> Delivery {
  Delivery { method, extra: Period { amount, unit } }
}

const hand = adding("hand", 0)
const mail = adding("mail", 3)
const overnight = adding("overnight", 2, :court_days)
const federal = Delivery { ..adding("federal", 2), after_rolling: true }

// Where a count of ten days ends by the quickest method, and by the slowest.
fn ends(firm: [Delivery], start: Str, direction: Direction = :forward) -> Text {
  deliveries = Map.of(firm, each => (each.method, each))
  period = Period { amount: 10, unit: :calendar_days }
  Speed.all
    .map(speed => {
      match count_by(speed, deliveries, court(), date(start), period, direction) {
        some(counting) => "{counting.end} by {counting.method() else "no method"}"
        none => "none"
      }
    })
    .join(", ")
}

test "the quickest method ends nearest to the start, in either direction" {
  firm = each([hand, mail, overnight], [overnight, mail, hand])
  expect ends(firm, "2027-02-26") == "2027-03-08 by hand, 2027-03-11 by mail"
  expect ends(firm, "2027-03-22", :backward) == "2027-03-12 by hand, 2027-03-09 by mail"
}

test "which method is the quickest depends on where the period ends" {
  expect ends([mail, overnight], "2027-02-26") == "2027-03-10 by overnight, 2027-03-11 by mail"
  expect ends([mail, overnight], "2027-03-02") == "2027-03-15 by mail, 2027-03-16 by overnight"
  expect ends([mail, federal], "2027-02-26") == "2027-03-10 by federal, 2027-03-11 by mail"
  expect ends([mail, federal], "2027-03-03") == "2027-03-16 by mail, 2027-03-17 by federal"
}

test "of methods that tie, the first is given" {
  expect ends([mail, overnight], "2027-03-01") == "2027-03-15 by mail, 2027-03-15 by mail"
}

test "a firm's only method is both, and a firm with none has neither" {
  expect ends([mail], "2027-02-26") == "2027-03-11 by mail, 2027-03-11 by mail"
  expect ends([], "2027-02-26") == "none, none"
}

test "there's neither if every method leaves the calendar" {
  expect ends([hand, mail], each("2027-12-28", "2026-11-02")) == "none, none"
}
