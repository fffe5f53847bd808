// What officers and editors fill in. A form shows the message that follows each `where`.
import time
import ./particulars { Remark }
import ./topics { Topic }

// A refit that was typed as 1926 would leave every note looking current.
pub type Day = time.Date where it.year >= 1950, "Check the year. It has to be 1950 or later."

pub type NoteText = Text
  where not it.is_blank() and it.char_count() <= 2_000, "Write a note of up to 2,000 characters."

// What an officer saw of one ship. `observed` may be long before the note is written.
pub data Observation {
  topic: Topic,
  observed: Day,
  text: NoteText,
  is_caution: Bool = false,
  icebreaker: Remark = "",
  conditions: Remark = "",
}

// Why an editor retired a note.
pub type Reason = Text
  where not it.is_blank() and it.char_count() <= 200, "Give a reason of up to 200 characters."

pub type Topics = List<Topic>
  where 1 <= it.size <= Topic.all.size, "Choose the topics that the refit affects."

pub type Summary = Text
  where not it.is_blank() and it.char_count() <= 300, "Say what was done, in up to 300 characters."

// What a yard did to one ship. `finished` is the last day of the work.
pub data Work { finished: Day, topics: Topics, summary: Summary }

pub type GroupName = Text
  where not it.is_blank() and it.char_count() <= 60, "Enter a name of up to 60 characters."

pub type Description = Text where it.char_count() <= 500, "Keep this to 500 characters."

// What the ships of a sister group were built to.
pub data Design { name: GroupName, yard: Remark = "", description: Description = "" }
