// The rules of a briefing, in terms of the saved rows. Claims use these, and nothing here runs. The
// rules call none of the code that they judge, so that one slip can't change both.
import time
import server/backend { User }
import server/private_rows
import ../share/entries { Observation }
import ../share/topics { Topic }
import ./borrowing { HiddenCautions, Note, Section, ShipFile }
import ./files
import ./state { EntryKey, State }

pub type Standing = own | history | borrowed | left_out

// Where the note with this key belongs in this ship's briefing.
pub spec fn of_note(db: State, key: EntryKey, ship_id: Str) -> Standing {
  seen = observation(db, key) else return :left_out
  if key.0 == ship_id {
    return if is_retired(db, key) or is_outdated(db, ship_id, seen) { :history } else { :own }
  }

  if is_retired(db, key) { return :left_out }
  if has_gap(db, ship_id, seen.topic) and can_lend(db, key.0, ship_id, seen.topic) {
    :borrowed
  } else {
    :left_out
  }
}

// The section has each note that belongs in it, once, in the right list and in order, and no
// other. It also has the day of her last refit.
pub spec fn is_exact(db: State, reader: User, ship_id: Str, section: Section) -> Bool {
  are_exactly(db, reader, ship_id, section.topic, :own, section.own)
    and are_exactly(db, reader, ship_id, section.topic, :history, section.history)
    and are_exactly(db, reader, ship_id, section.topic, :borrowed, section.borrowed)
    and is_last_refit(db, ship_id, section.topic, section.refitted)
}

pub spec fn are_exactly(
  db: State,
  reader: User,
  ship_id: Str,
  topic: Topic,
  standing: Standing,
  notes: [Note],
) -> Bool {
  borrowing.has_no_repeats(notes)
    and borrowing.is_in_order(notes)
    and (every note in notes {
      files.is_note_as_saved(db, reader, note)
        and note.observation.topic == topic
        and of_note(db, (note.ship_id, note.id), ship_id) == standing
    })
    and every key: EntryKey {
      if observation(db, key)?.topic == topic and of_note(db, key, ship_id) == standing {
        any note in notes { (note.ship_id, note.id) == key }
      }
    }
}

// It's a sister's caution that this ship would borrow, but for her own notes.
pub spec fn is_hidden_caution(db: State, key: EntryKey, ship_id: Str, topic: Topic) -> Bool {
  observation(db, key) is some(seen)
    and seen.topic == topic
    and seen.is_caution
    and not is_retired(db, key)
    and can_lend(db, key.0, ship_id, topic)
    and not has_gap(db, ship_id, topic)
}

// Each hidden caution is counted once, under its own ship's name and number, and no other note is.
pub spec fn counts_hidden_cautions(
  db: State,
  ship_id: Str,
  topic: Topic,
  hidden: [HiddenCautions],
) -> Bool {
  hidden.all_distinct(it => it.ship_id)
    and (every counted in hidden {
      db.ships.row(counted.ship_id) is some(sister)
        and counted.ship_name == sister.particulars.name
        and counted.ship_imo == sister.particulars.imo
        and counted.count > 0
        and counted.count == hidden_on(db, counted.ship_id, ship_id, topic)
    })
    and every key: EntryKey {
      if is_hidden_caution(db, key, ship_id, topic) {
        any counted in hidden { counted.ship_id == key.0 }
      }
    }
}

pub spec fn hidden_on(db: State, sister_id: Str, ship_id: Str, topic: Topic) -> Int {
  files.note_keys(db, sister_id).count(key => is_hidden_caution(db, key, ship_id, topic))
}

pub spec fn saved_note(db: State, key: EntryKey) -> state.Note? {
  stored = try db.notes.row(key)
  stored.read(private_rows.read_as(stored.owner))
}

pub spec fn observation(db: State, key: EntryKey) -> Observation? {
  saved_note(db, key)?.observation
}

pub spec fn is_retired(db: State, key: EntryKey) -> Bool { db.retirements.row(key) is not none }

// The ship has had a refit of its topic that ended that day or later.
pub spec fn is_outdated(db: State, ship_id: Str, seen: Observation) -> Bool {
  any refit_id: Text {
    db.refits.row((ship_id, refit_id)) is some(refit)
      and refit.work.topics.has(seen.topic)
      and refit.work.finished >= seen.observed
  }
}

// Whatever she has on the topic is history.
pub spec fn has_gap(db: State, ship_id: Str, topic: Topic) -> Bool {
  every note_id: Text {
    if observation(db, (ship_id, note_id)) is some(seen) and seen.topic == topic {
      is_retired(db, (ship_id, note_id)) or is_outdated(db, ship_id, seen)
    }
  }
}

// They're sisters, and neither has ever had a refit of the topic.
pub spec fn can_lend(db: State, lender_id: Str, borrower_id: Str, topic: Topic) -> Bool {
  files.are_sisters(db, borrower_id, lender_id)
    and is_never_refitted(db, borrower_id, topic)
    and is_never_refitted(db, lender_id, topic)
}

pub spec fn is_never_refitted(db: State, ship_id: Str, topic: Topic) -> Bool {
  every refit_id: Text {
    if db.refits.row((ship_id, refit_id)) is some(refit) { not refit.work.topics.has(topic) }
  }
}

spec fn is_last_refit(db: State, ship_id: Str, topic: Topic, last_day: time.Date?) -> Bool {
  day = last_day else return is_never_refitted(db, ship_id, topic)
  (any key: EntryKey {
    key.0 == ship_id
      and db.refits.row(key) is some(refit)
      and refit.work.topics.has(topic)
      and refit.work.finished == day
  })
    and every refit_id: Text {
      if db.refits.row((ship_id, refit_id)) is some(refit) and refit.work.topics.has(topic) {
        refit.work.finished <= day
      }
    }
}

// What borrowing.stet's claims say of a faithful file is true of the saved rows.
pub proof fn file_agrees(db: State, reader: User, file: ShipFile, topic: Topic) {
  require files.is_faithful(db, reader, file)
  claim borrowing.is_as_built(file, topic) == is_never_refitted(db, file.id, topic)
  claim every note in file.notes {
    observation(db, (file.id, note.id)) == note.observation
      and (note.retirement is not none) == is_retired(db, (file.id, note.id))
      and borrowing.predates_a_refit(note, file) == is_outdated(db, file.id, note.observation)
  }
}
