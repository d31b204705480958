// When building closes, and when the machines are judged.
import time

pub data Schedule { closes_at: Moment, judging_at: Moment } where closes_at < judging_at

// Returns the first Saturday noon, in UTC, that's after `moment`. That hour is on the weekend in
// every time zone. Returns none past the end of the calendar.
pub fn weekend_after(moment: Moment) -> Moment? {
  saturday = try time.date(moment).monday().plus_days(5)
  noon = saturday.start_of_day() + 12h
  if noon > moment { return noon }

  (try saturday.plus_days(7)).start_of_day() + 12h
}
