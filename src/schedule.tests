fn at(text: Str) -> Moment { time.parse(text) else panic("that's a time") }

test "the weekend is the next Saturday noon" {
  saturday = at("2027-03-06T12:00:00Z")
  expect weekend_after(at("2027-03-01T00:00:00Z")) == saturday
  expect weekend_after(saturday - 1ms) == saturday
  expect weekend_after(saturday) == at("2027-03-13T12:00:00Z")
  expect weekend_after(at("2027-03-07T23:59:59Z")) == at("2027-03-13T12:00:00Z")
}

test "the weekend is never more than a week away" (seconds: u32) {
  moment = Moment.from_seconds(seconds)
  weekend = weekend_after(moment) else panic("the calendar goes on")
  expect moment < weekend <= moment + 168h and time.date(weekend).weekday() == 6
}
