// The service's days are those of Finland, wherever the server is.
import calls
import time
import tzdata

pub fn today(now: Moment) -> time.Date {
  finland = tzdata.load("Europe/Helsinki") else panic("tzdata has every capital")
  finland.to_local(now).date
}

// `field` is where the form shows the refusal.
pub fn check_not_future(day: time.Date, now: Moment, field: Str) {
  if day > today(now) {
    fail calls.invalid("That day hasn't come yet.", field: field)
  }
}

expect "{today(time.parse("2027-03-01T21:59:59Z") else never)}" == "2027-03-01"
expect "{today(time.parse("2027-03-01T22:00:00Z") else never)}" == "2027-03-02"
