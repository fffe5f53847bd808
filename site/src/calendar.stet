// The service's days are those of Finland, wherever the device is. These go by the device's clock.
import locale
import time

// It's none if the browser lacks Finland's zone.
pub fn today_if_known() -> time.Date? { locale.local_date(Clock.now(), "Europe/Helsinki") }

pub fn today() -> time.Date {
  today_if_known() else panic("every browser knows Finland's zone")
}
