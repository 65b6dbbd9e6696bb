// What the routes for dated records share.
import error
import time
import server/http
import /src/weather

// As in ?from=2027-06-01&to=2027-06-30, which includes both days. deletes.stet lists these
// parameters again, and a delete is refused any that it doesn't list, so change the two together.
pub data Period is http.Query { from: time.Date, to: time.Date }

// The same for a read, which may leave out either end.
pub data OpenPeriod is http.Query { from: time.Date = earliest, to: time.Date = latest }

pub const earliest = time.Date { year: 0, month: 1, day: 1 }
pub const latest = time.Date { year: 9999, month: 12, day: 31 }

// A mistyped date would otherwise lie in wait, and count as a measurement when its day came.
pub fn refuse_future(date: time.Date, now: Moment) {
  if not weather.may_have_begun(date, now) {
    fail error.bad_request("a measurement is dated in the future", code: "future_date")
  }
}
