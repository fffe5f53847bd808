// Whether the page has fallen behind the server, which whatever is copied or printed has to say.
//
// Stet's notices tell when that begins, but not when it ends, since one can be dismissed. Nor does
// another come if the link returns for only a moment. So after the first, this asks the server.
import calls { CallError }
import notices
import tab
import ../../src/account

pub const stale_warning =
  "Warning: this couldn't be brought up to date, and may lack newer cautions."

// A save that's `waiting` holds up every query, with no other notice.
live has_notice =
  notices.all.any(notice => notice.kind is :out_of_date | :saved_but_out_of_date | :waiting)

type Link = never_lost | lost | regained

var link = Link.never_lost
var is_briefing_unchecked = false

pub live is_stale = @link is :lost or @is_briefing_unchecked

// The layout draws this at the top of every screen. It shows only on paper.
pub view PrintedWarning() {
  task watch_the_link {
    restart on @has_notice, tab.visible

    if @has_notice { @link = :lost }
    if @has_notice or @link is :never_lost or not tab.visible { return }
    loop {
      @link = if await server_answers() { :regained } else { :lost }
      await sleep(if @link is :lost { 3s } else { 20s })
    }
  }

  if @is_stale {
    <p class="printed-warning">{stale_warning}</p>
  }
}

fn server_answers() -> Bool {
  await race(
    () => {
      _ = await Server.account.is_editor() catch _ { return false }
      true
    },
    () => {
      await sleep(15s)
      false
    },
  )
}

// A briefing can take long to come over a link that has returned, or can fail by itself. So the
// page stays stale until what it has `shown` is what the server gives.
pub view BriefingCheck<T: Owned + Copy + Equal>(shown: T, fetch: later fn() -> T fails CallError) {
  task check {
    on_exit(() => @is_briefing_unchecked = false)
    loop {
      await until @link is :lost
      @is_briefing_unchecked = true
      await until @link is :regained
      while not await is_current() { await sleep(3s) }
      @is_briefing_unchecked = false
    }
  }

  fn is_current() -> Bool {
    latest = await fetch() catch _ { return false }
    latest == shown
  }
}
