// What the routes for dated records share.
import error
import time
import server/http
import /src/weather

// A batch holds up to 10,000 records, which is more than the usual limit on a body allows.
pub const batch_options = http.Options { max_body: 2_000_000 }

pub const max_batch = 10_000

// A delete may cover all of a grower's 75,000 field days, which takes about a second.
pub const delete_options = http.Options { cpu: 10s }

// As in ?from=2027-06-01&to=2027-06-30, which includes both days.
pub data Period is http.Query { from: time.Date, to: time.Date }

// The same for a read, which may leave out either end.
pub data OpenPeriod is http.Query { from: time.Date = earliest, to: time.Date = latest }

pub const earliest = time.Date { year: 0, month: 1, day: 1 }
pub const latest = time.Date { year: 9999, month: 12, day: 31 }

// A mistyped date would otherwise lie in wait, and count as a measurement when its day came.
pub fn refuse_future(date: time.Date, now: Moment) {
  if not weather.may_have_begun(date, now) {
    fail error.bad_request("a measurement is dated in the future", code: "future_date")
  }
}
