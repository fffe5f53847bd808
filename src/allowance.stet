// How much an officer may add in a day. Nobody else can withdraw their notes, so with no limit one
// account could bury a ship in seconds, until no screen that shows her could be loaded.
import time

// This leaves room for 42 new ships, each with a note on every topic.
pub const daily_limit = 300

// How many notes, ships and convoys someone added on the last day that they added any.
pub data Tally { day: time.Date, count: Int }

pub fn used_on(tally: Tally?, today: time.Date) -> Int {
  if tally is some(last) and last.day == today { last.count } else { 0 }
}
