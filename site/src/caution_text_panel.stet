// Shows a ship's cautions as plain text, and copies them.
import icons { Icon }
import time
import ../../src/briefings { Briefing }
import ./calendar
import ./caution_text
import ./staleness

// How the last press of Copy went.
type Attempt = copied(text: Text) | refused

pub view CautionTextPanel(briefing: Briefing) {
  var today = calendar.today()
  var attempt: Attempt? = none
  live as_of: time.Date? = if staleness.is_stale { none } else { @today }
  live text = caution_text.lines(briefing.ship, briefing.sections, @as_of).join("\n")

  // The text may stay open past midnight.
  task follow_the_date {
    loop {
      await sleep(1s)
      day = calendar.today()
      if day != @today { @today = day }  // Setting it at all would work the text out again.
    }
  }

  fn copy_text() {
    claim never uses Server

    shown = @text
    @attempt = none  // so that a screen reader also announces a second press
    @attempt = if await Clipboard.write(shown) { :copied(shown) } else { :refused }
  }

  <div class="panel caution-text">
    <div class="row">
      <button on.click={await copy_text()}><Icon name={icons.clipboard_copy}/>"Copy"</button>
      <p role="status">
        match @attempt {
          some(:copied(copied)) if copied == @text => <span class="success">"Copied."</span>
          some(:copied(_)) => <span class="warning">
            "The text has changed since it was copied."
          </span>
          some(:refused) => <span class="danger">
            "The browser refused, so the text wasn't copied. Select it and copy it by hand."
          </span>
          none => ""
        }
      </p>
    </div>
    // In a field, Select All takes the text and nothing else.
    <textarea aria-label="Text of her cautions" rows="10" readonly value={@text}></textarea>
  </div>
}
