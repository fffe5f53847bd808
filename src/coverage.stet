// A topic of a briefing at a glance: where its notes come from, and how many there are.
import ../share/topics { Topic }
import ./borrowing { Section }

// `refitted` and `nothing` are both gaps, but only her own notes can fill the first.
pub type Source = own | borrowed | refitted | nothing

// The counts leave out history. `hidden_cautions` are her sisters', and aren't among `cautions`.
pub data Coverage {
  key topic: Topic,
  source: Source,
  notes: Int,
  cautions: Int,
  hidden_cautions: Int,
  has_retired: Bool,
}

pub fn of_section(section: Section) -> Coverage {
  claim result.topic == section.topic
  claim (result.source is :own) == (section.own.size > 0)
  claim (result.source is :borrowed) == (section.own.size == 0 and section.borrowed.size > 0)
  claim (result.source is :refitted) == (result.notes == 0 and section.refitted is not none)
  claim result.hidden_cautions == section.hidden.sum(sister => sister.count)
  claim result.has_retired == any note in section.history { note.retirement is not none }

  // A briefing's section never has both, and no caution in it goes uncounted.
  claim if section.own.is_empty() or section.borrowed.is_empty() {
    result.notes == section.own.size + section.borrowed.size
      and result.cautions == (section.own + section.borrowed).count(it => it.observation.is_caution)
  }

  in_use = if section.own.is_empty() { section.borrowed } else { section.own }
  Coverage {
    topic: section.topic,
    source: source(
      has_own: not section.own.is_empty(),
      has_borrowed: not section.borrowed.is_empty(),
      is_refitted: section.refitted is not none,
    ),
    notes: in_use.size,
    cautions: in_use.count(note => note.observation.is_caution),
    hidden_cautions: section.hidden.sum(sister => sister.count),
    has_retired: section.history.any(note => note.retirement is not none),
  }
}

table source(has_own: Bool, has_borrowed: Bool, is_refitted: Bool) -> Source {
  true | _    | _    => :own
  _    | true | _    => :borrowed
  _    | _    | true => :refitted
  _    | _    | _    => :nothing
}
