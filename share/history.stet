// The briefing goes by this, and the forms use it to warn of what a briefing will do.
import time

// `refitted` is the last day of the ship's latest refit of the note's topic. A note from that very
// day may be from before the work was done, so it isn't relied on.
pub fn is_history(observed: time.Date, refitted: time.Date?) -> Bool {
  refitted is some(last_day) and observed <= last_day
}
