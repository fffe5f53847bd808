// The service's days are those of Finland, wherever the device is. This goes by the device's clock.
import locale
import time

pub fn today() -> time.Date {
  locale.local_date(Clock.now(), "Europe/Helsinki") else panic("every browser knows Finland's zone")
}
