// The service's days are those of Finland, wherever the server is.
import time
import tzdata

pub fn today(now: Moment) -> time.Date {
  finland = tzdata.load("Europe/Helsinki") else panic("tzdata has every capital")
  finland.to_local(now).date
}

expect "{today(time.parse("2027-03-01T21:59:59Z") else never)}" == "2027-03-01"
expect "{today(time.parse("2027-03-01T22:00:00Z") else never)}" == "2027-03-02"
