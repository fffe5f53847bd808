// A topic of a briefing at a glance: where its notes come from, and how many there are.
import ../share/topics { Topic }
import ./borrowing { Section }

// `refitted` and `nothing` are both gaps, but only her own notes can fill the first.
pub type Source = own | borrowed | refitted | nothing

// The counts leave out history.
pub data Coverage { key topic: Topic, source: Source, notes: Int, cautions: Int }

pub fn of_section(section: Section) -> Coverage {
  in_use = if section.own.is_empty() { section.borrowed } else { section.own }
  Coverage {
    topic: section.topic,
    source: source(
      has_own: not section.own.is_empty(),
      has_borrowed: not section.borrowed.is_empty(),
      is_refitted: section.refitted is not none,
    ),
    notes: in_use.size,
    cautions: in_use.count(note => note.observation.is_caution),
  }
}

table source(has_own: Bool, has_borrowed: Bool, is_refitted: Bool) -> Source {
  true | _    | _    => :own
  _    | true | _    => :borrowed
  _    | _    | true => :refitted
  _    | _    | _    => :nothing
}
