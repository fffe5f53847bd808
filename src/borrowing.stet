// Decides what a briefing says on a topic. It works on plain values, which files.stet reads from
// the store. The claims spell each rule out afresh, and share no helper with the code.
import time
import ../share/entries { Observation, Work }
import ../share/history { is_history }
import ../share/topics { Topic }

// `editor` is the present name of whoever retired the note.
pub data Retirement { editor: Text, day: time.Date, reason: Text }

// `ship_id`, `ship_name` and `ship_imo` are of the ship that it was observed on, wherever it's
// shown.
pub data Note {
  key id: Text,
  ship_id: Text,
  ship_name: Text,
  ship_imo: Text,
  author_id: Text,
  author: Text,
  is_mine: Bool,
  observation: Observation,
  corrected: Moment? = none,
  retirement: Retirement?,
}

// All that's on record about one ship.
pub data ShipFile { id: Text, name: Text, imo: Text, notes: List<Note>, refits: List<Work> }

// How many cautions a ship would borrow from this sister, if she had no notes of her own.
pub data HiddenCautions { key ship_id: Text, ship_name: Text, ship_imo: Text, count: Int }

// `refitted` is the last day of her latest refit of the topic.
pub data Section {
  key topic: Topic,
  refitted: time.Date?,
  own: List<Note>,
  borrowed: List<Note>,
  history: List<Note>,
  hidden: List<HiddenCautions>,
}

pub fn section(topic: Topic, ship: ShipFile, sisters: [ShipFile]) -> Section {
  claim result.topic == topic

  // Her notes on the topic are used, unless they're retired or predate one of its refits.
  claim is_permutation(
    result.own,
    ship.notes.filter(note => is_about(note, topic) and not is_set_aside(note, ship)),
  )
  claim is_permutation(
    result.history,
    ship.notes.filter(note => is_about(note, topic) and is_set_aside(note, ship)),
  )

  // She borrows only to fill a gap, and only where neither ship has been refitted.
  claim every note in result.borrowed {
    result.own.is_empty()
      and is_as_built(ship, topic)
      and any sister in sisters { sister.notes.has(note) and may_lend(sister, note, topic) }
  }

  // She then borrows every note that she may.
  claim if result.own.is_empty() and is_as_built(ship, topic) {
    every sister in sisters {
      every note in sister.notes {
        if may_lend(sister, note, topic) { result.borrowed.has(note) }
      }
    }
  }

  // Her own notes hide the cautions that her sisters would lend. After a refit, they'd lend none.
  claim if result.own.is_empty() or not is_as_built(ship, topic) {
    result.hidden.is_empty()
  } else {
    counts_their_cautions(result.hidden, sisters, topic)
  }

  // Nothing is said twice, which would pass for two officers' agreeing.
  claim if has_no_repeats(ship.notes) {
    has_no_repeats(result.own) and has_no_repeats(result.history)
  }

  claim if are_apart(sisters) { has_no_repeats(result.borrowed) }

  claim is_in_order(result.own) and is_in_order(result.borrowed) and is_in_order(result.history)
  claim result.refitted == last_refit(ship, topic)

  refitted = last_refit(ship, topic)
  own = notes_on(ship, topic).filter(note => can_be_relied_on(note, refitted))
  history = notes_on(ship, topic).filter(note => not can_be_relied_on(note, refitted))
  prove if has_no_repeats(ship.notes) { has_no_repeats(own) }
  prove if has_no_repeats(ship.notes) { has_no_repeats(history) }
  has_gap = own.is_empty() and refitted is none
  borrowed = if has_gap { lent_by(sisters, topic) } else { [] }
  would_borrow = not own.is_empty() and refitted is none
  Section {
    topic,
    refitted,
    own: in_order(own),
    borrowed: in_order(borrowed),
    history: in_order(history),
    hidden: if would_borrow { cautions_of(sisters, topic) } else { [] },
  }
}

// However her own notes change, she's warned of the same sisters' cautions, by a note or a count.
pub proof fn no_note_silences_a_sister(
  topic: Topic,
  ship: ShipFile,
  notes: List<Note>,
  sisters: [ShipFile],
  sister_id: Str,
) {
  require are_apart(sisters)
  claim warns_of(section(topic, ship, sisters), sister_id)
    == warns_of(section(topic, ShipFile { ..ship, notes }, sisters), sister_id)
}

// The last day of her latest refit of the topic. Refits may have been recorded in any order.
pub fn last_refit(ship: ShipFile, topic: Topic) -> time.Date? {
  claim (result is none) == is_as_built(ship, topic)
  claim if result is some(last_day) {
    (every work in ship.refits {
      if work.topics.has(topic) { work.finished <= last_day }
    }) and any work in ship.refits { work.topics.has(topic) and work.finished == last_day }
  }

  ship.refits.filter(work => work.topics.has(topic)).map(work => work.finished).max()
}

fn notes_on(ship: ShipFile, topic: Topic) -> List<Note> {
  claim if has_no_repeats(ship.notes) { has_no_repeats(result) }

  ship.notes.filter(note => note.observation.topic == topic)
}

fn can_be_relied_on(note: Note, refitted: time.Date?) -> Bool {
  note.retirement is none and not is_history(note.observation.observed, refitted)
}

// Whether a sister lends this note, if she has never had a refit of the topic.
fn is_on_offer(note: Note, topic: Topic) -> Bool {
  note.observation.topic == topic and note.retirement is none
}

fn lent_by(sisters: [ShipFile], topic: Topic) -> List<Note> {
  claim every note in result {
    any sister in sisters { sister.notes.has(note) and may_lend(sister, note, topic) }
  }

  claim every sister in sisters {
    every note in sister.notes {
      if may_lend(sister, note, topic) { result.has(note) }
    }
  }

  claim if are_apart(sisters) { has_no_repeats(result) }

  var lent = List<Note>()
  for sister in sisters {
    if last_refit(sister, topic) is none {
      lent.append(sister.notes.filter(note => is_on_offer(note, topic)))
    }
  }

  lent
}

// Each sister who has cautions to lend, in the order of their names.
fn cautions_of(sisters: [ShipFile], topic: Topic) -> List<HiddenCautions> {
  claim counts_their_cautions(result, sisters, topic)

  lenders = sisters.filter_map(sister => {
    if last_refit(sister, topic) is not none { return none }
    count = sister.notes.count(note => is_on_offer(note, topic) and note.observation.is_caution)
    if count == 0 { return none }
    HiddenCautions { ship_id: sister.id, ship_name: sister.name, ship_imo: sister.imo, count }
  })

  lenders.sorted_by(lender => lender.ship_name[..])
}

// Cautions come first, and then the most recently observed.
fn in_order(notes: [Note]) -> List<Note> {
  claim is_permutation(result, notes) and is_in_order(result)
  claim has_no_repeats(result) == has_no_repeats(notes)

  notes.sorted_by(
    note => (not note.observation.is_caution, -note.observation.observed.day_number())
  )
}

// ## The words that the claims use

pub spec fn has_no_repeats(notes: [Note]) -> Bool {
  notes.all_distinct(note => (note.ship_id, note.id))
}

// Each file is of a different ship, and has only her notes, once each.
pub spec fn are_apart(ships: [ShipFile]) -> Bool {
  ships.all_distinct(ship => ship.id) and every ship in ships {
    has_no_repeats(ship.notes) and every note in ship.notes { note.ship_id == ship.id }
  }
}

// No caution is below a plain note, and otherwise no note is below an older one.
pub spec fn is_in_order(notes: [Note]) -> Bool {
  every at in 1..notes.size {
    (above, below) = (notes[at - 1].observation, notes[at].observation)
    if above.is_caution == below.is_caution {
      above.observed >= below.observed
    } else {
      above.is_caution
    }
  }
}

// There's one count for each sister who has a caution to lend, and no other.
pub spec fn counts_their_cautions(
  hidden: [HiddenCautions],
  sisters: [ShipFile],
  topic: Topic,
) -> Bool {
  (if are_apart(sisters) { hidden.all_distinct(it => it.ship_id) })
    and (every counted in hidden {
      counted.count > 0 and any sister in sisters {
        (counted.ship_id, counted.ship_name, counted.ship_imo)
            == (sister.id, sister.name, sister.imo)
          and counted.count == cautions_to_lend(sister, topic)
      }
    })
    and every sister in sisters {
      if cautions_to_lend(sister, topic) > 0 {
        any counted in hidden { counted.ship_id == sister.id }
      }
    }
}

pub spec fn cautions_to_lend(sister: ShipFile, topic: Topic) -> Int {
  sister.notes.count(note => may_lend(sister, note, topic) and note.observation.is_caution)
}

pub spec fn may_lend(sister: ShipFile, note: Note, topic: Topic) -> Bool {
  is_about(note, topic) and note.retirement is none and is_as_built(sister, topic)
}

spec fn warns_of(shown: Section, sister_id: Str) -> Bool {
  (any note in shown.borrowed { note.ship_id == sister_id and note.observation.is_caution })
    or any counted in shown.hidden { counted.ship_id == sister_id }
}

spec fn is_set_aside(note: Note, ship: ShipFile) -> Bool {
  note.retirement is not none or predates_a_refit(note, ship)
}

spec fn is_about(note: Note, topic: Topic) -> Bool { note.observation.topic == topic }

pub spec fn is_as_built(ship: ShipFile, topic: Topic) -> Bool {
  every work in ship.refits { not work.topics.has(topic) }
}

pub spec fn predates_a_refit(note: Note, ship: ShipFile) -> Bool {
  any work in ship.refits {
    work.topics.has(note.observation.topic) and note.observation.observed <= work.finished
  }
}
