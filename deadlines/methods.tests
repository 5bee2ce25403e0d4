import ./samples { court, date }
import ./step { Unit }

fn adding(method: Str, amount: Size, unit: Unit = :calendar_days) -> Delivery {
  Delivery { method, extra: Period { amount, unit } }
}

const hand = adding("hand", 0)
const mail = adding("mail", 3)
const overnight = adding("overnight", 2, :court_days)
const federal = Delivery { ..adding("federal", 2), after_rolling: true }

// Where a count of ten days ends by the quickest method, and by the slowest.
fn ends(firm: [Delivery], start: Str, direction: Direction = :forward) -> Text {
  deliveries = Map.of(firm, each => (each.method, each))
  period = Period { amount: 10, unit: :calendar_days }
  Speed.all
    .map(speed => {
      match count_by(speed, deliveries, court(), date(start), period, direction) {
        :counted(counting) => "{counting.end} by {counting.method() else "no method"}"
        :no_methods => "no methods"
        :outside_calendar => "none"
      }
    })
    .join(", ")
}

test "the quickest method ends nearest to the start, in either direction" {
  firm = each([hand, mail, overnight], [overnight, mail, hand])
  expect ends(firm, "2027-02-26") == "2027-03-08 by hand, 2027-03-11 by mail"
  expect ends(firm, "2027-03-22", :backward) == "2027-03-12 by hand, 2027-03-09 by mail"
}

test "which method is the quickest depends on where the period ends" {
  expect ends([mail, overnight], "2027-02-26") == "2027-03-10 by overnight, 2027-03-11 by mail"
  expect ends([mail, overnight], "2027-03-02") == "2027-03-15 by mail, 2027-03-16 by overnight"
  expect ends([mail, federal], "2027-02-26") == "2027-03-10 by federal, 2027-03-11 by mail"
  expect ends([mail, federal], "2027-03-03") == "2027-03-16 by mail, 2027-03-17 by federal"
}

test "of methods that tie, the first is given" {
  expect ends([mail, overnight], "2027-03-01") == "2027-03-15 by mail, 2027-03-15 by mail"
}

test "a firm's only method is both, and a firm with none has neither" {
  expect ends([mail], "2027-02-26") == "2027-03-11 by mail, 2027-03-11 by mail"
  expect ends([], "2027-02-26") == "no methods, no methods"
}

test "there's neither if every method leaves the calendar" {
  expect ends([hand, mail], each("2027-12-28", "2026-11-02")) == "none, none"
}

test "a method that runs off the calendar's far end only hides the slowest" {
  firm: List<Delivery> = [mail, hand, overnight, adding("never", 9_999_999_999)]
  expect ends(firm, "2027-12-20") == "2027-12-30 by hand, none"
  expect ends(firm, "2027-01-11", :backward) == "2027-01-01 by hand, none"
}

test "a method that ends before it gets to the calendar only hides the quickest" {
  expect ends([hand, mail], "2026-12-20") == "none, 2027-01-04 by mail"
  expect ends([hand, mail], "2028-01-12", :backward) == "none, 2027-12-30 by mail"
}

// The period ends on 30 December, and the calendar says nothing of that day or the next. If they're
// open, overnight and federal end on Friday the 1st. If not, they end on Monday the 4th.
test "days before the calendar hide just the limits that depend on them" {
  other = each(overnight, federal)
  expect ends([adding("post", 2), other], "2026-12-20") == "2027-01-01 by post, none"
  expect ends([mail, other], "2026-12-20") == "none, 2027-01-04 by mail"
}

// Three court days from 30 December end on the 4th if the 31st is open, and on the 5th if not.
test "court days are counted on from where the calendar begins" {
  slow = adding("slow", 3, :court_days)
  expect ends([slow, mail], "2026-12-20") == "2027-01-04 by mail, none"
  expect ends([slow, adding("post", 6)], "2026-12-20") == "none, 2027-01-05 by post"
}
