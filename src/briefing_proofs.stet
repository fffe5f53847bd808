// What the claims in briefings.stet mean, and the lemmas that prove them. Nothing here runs.
part of briefings

spec fn lists_her_sisters(db: State, ship_id: Str, sisters: [Sister]) -> Bool {
  (every sister in sisters {
    files.are_sisters(db, ship_id, sister.id)
      and db.ships.row(sister.id)?.particulars.name == sister.name
      and every topic: Topic {
        sister.refitted.has(topic) != standing.is_never_refitted(db, sister.id, topic)
      }
  })
    and every other: Text {
      if files.are_sisters(db, ship_id, other) {
        any sister in sisters { sister.id == other }
      }
    }
}

// ## What must never be in a briefing
// This goes by the saved rows themselves, so it also covers the code that reads them.

spec fn does_not_mislead(db: State, user: User, ship_id: Str, section: Section) -> Bool {
  (every note in section.own { note.ship_id == ship_id and not is_outdated(db, note) })
    and (every note in section.history { note.ship_id == ship_id })
    and (every note in section.borrowed { can_stand_in(db, note, ship_id) })
    and (every note in section.own + section.borrowed {
      db.retirements.row((note.ship_id, note.id)) is none
    })
    and every note in section.own + section.history + section.borrowed {
      note.observation.topic == section.topic and files.is_note_as_saved(db, user, note)
    }
}

// The ship that it was observed on has had a refit of its topic since.
spec fn is_outdated(db: State, note: Note) -> Bool {
  any refit_id: Text {
    db.refits.row((note.ship_id, refit_id)) is some(refit)
      and refit.work.topics.has(note.observation.topic)
      and refit.work.finished >= note.observation.observed
  }
}

// It's from a sister of this ship, and neither of them has ever had a refit of its topic.
spec fn can_stand_in(db: State, note: Note, ship_id: Str) -> Bool {
  files.are_sisters(db, ship_id, note.ship_id)
    and is_never_refitted(db, ship_id, note.observation.topic)
    and is_never_refitted(db, note.ship_id, note.observation.topic)
}

spec fn is_never_refitted(db: State, ship_id: Str, topic: Topic) -> Bool {
  every refit_id: Text {
    if db.refits.row((ship_id, refit_id)) is some(refit) { not refit.work.topics.has(topic) }
  }
}

// ## Lemmas

spec fn is_right(db: State, user: User, ship_id: Str, section: Section) -> Bool {
  standing.is_exact(db, user, ship_id, section)
    and does_not_mislead(db, user, ship_id, section)
    and standing.counts_hidden_cautions(db, ship_id, section.topic, section.hidden)
}

proof fn files_give_her_briefing(db: State, user: User, ship: ShipFile, sisters: [ShipFile]) {
  require files.is_faithful(db, user, ship) and files.are_her_sisters(db, user, ship.id, sisters)
  claim every topic in Topic.all {
    is_right(db, user, ship.id, borrowing.section(topic, ship, sisters))
  }

  claim every sister in sisters {
    every topic: Topic {
      borrowing.is_as_built(sister, topic) == standing.is_never_refitted(db, sister.id, topic)
    }
  }

  prove every topic in Topic.all {
    is_right(db, user, ship.id, borrowing.section(topic, ship, sisters))
  } by {
    section_is_exact(db, user, topic, ship, sisters)
    section_does_not_mislead(db, user, topic, ship, sisters)
    section_counts_hidden_cautions(db, user, topic, ship, sisters)
  }
}

proof fn section_does_not_mislead(
  db: State,
  user: User,
  topic: Topic,
  ship: ShipFile,
  sisters: [ShipFile],
) {
  require files.is_faithful(db, user, ship)
  require every sister in sisters {
    files.are_sisters(db, ship.id, sister.id) and files.is_faithful(db, user, sister)
  }

  claim does_not_mislead(db, user, ship.id, borrowing.section(topic, ship, sisters))

  section = borrowing.section(topic, ship, sisters)
  prove every note in section.own { ship.notes.has(note) and note.retirement is none }
  prove every note in section.own {
    files.is_note_as_saved(db, user, note) and not is_outdated(db, note)
  }

  prove every note in section.history { files.is_note_as_saved(db, user, note) }
  prove every note in section.borrowed {
    files.is_note_as_saved(db, user, note) and note.retirement is none
  }

  prove every note in section.borrowed { can_stand_in(db, note, ship.id) }
}

proof fn section_is_exact(
  db: State,
  user: User,
  topic: Topic,
  ship: ShipFile,
  sisters: [ShipFile],
) {
  require files.is_faithful(db, user, ship) and files.are_her_sisters(db, user, ship.id, sisters)
  claim standing.is_exact(db, user, ship.id, borrowing.section(topic, ship, sisters))

  section = borrowing.section(topic, ship, sisters)
  standing.file_agrees(db, user, ship, topic)
  prove every sister in sisters {
    borrowing.is_as_built(sister, topic) == standing.is_never_refitted(db, sister.id, topic)
  }

  prove standing.are_exactly(db, user, ship.id, topic, :own, section.own)
  prove standing.are_exactly(db, user, ship.id, topic, :history, section.history)
  prove section.own.is_empty() == standing.has_gap(db, ship.id, topic)
  prove borrowing.are_apart(sisters)
  prove standing.are_exactly(db, user, ship.id, topic, :borrowed, section.borrowed)
}

proof fn section_counts_hidden_cautions(
  db: State,
  user: User,
  topic: Topic,
  ship: ShipFile,
  sisters: [ShipFile],
) {
  require files.is_faithful(db, user, ship) and files.are_her_sisters(db, user, ship.id, sisters)
  claim standing.counts_hidden_cautions(
    db,
    ship.id,
    topic,
    borrowing.section(topic, ship, sisters).hidden,
  )

  section = borrowing.section(topic, ship, sisters)
  standing.file_agrees(db, user, ship, topic)
  prove section.own.is_empty() == standing.has_gap(db, ship.id, topic)
  if not section.own.is_empty() and borrowing.is_as_built(ship, topic) {
    counts_agree(db, user, topic, ship.id, sisters, section.hidden)
  }
}

// Where her own notes are all that keeps her from borrowing, counts that are right for her sisters'
// files are right for the saved rows.
proof fn counts_agree(
  db: State,
  user: User,
  topic: Topic,
  ship_id: Str,
  sisters: [ShipFile],
  hidden: [HiddenCautions],
) {
  require files.are_her_sisters(db, user, ship_id, sisters)
  require standing.is_never_refitted(db, ship_id, topic)
    and not standing.has_gap(db, ship_id, topic)
  require borrowing.counts_their_cautions(hidden, sisters, topic)
  claim standing.counts_hidden_cautions(db, ship_id, topic, hidden)

  prove borrowing.are_apart(sisters)
  prove every sister in sisters { is_counted_rightly(db, ship_id, sister, topic) } by {
    sisters_cautions_agree(db, user, topic, ship_id, sister)
  }

  prove every counted in hidden {
    counted.count == standing.hidden_on(db, counted.ship_id, ship_id, topic)
  }

  prove every counted in hidden {
    db.ships.row(counted.ship_id)?.particulars.name == counted.ship_name
      and db.ships.row(counted.ship_id)?.particulars.imo == counted.ship_imo
  }

  prove every key: EntryKey {
    if standing.is_hidden_caution(db, key, ship_id, topic) {
      any sister in sisters {
        sister.id == key.0 and borrowing.cautions_to_lend(sister, topic) > 0
      }
    }
  }
}

spec fn is_counted_rightly(db: State, ship_id: Str, sister: ShipFile, topic: Topic) -> Bool {
  borrowing.cautions_to_lend(sister, topic) == standing.hidden_on(db, sister.id, ship_id, topic)
    and every key: EntryKey {
      if key.0 == sister.id and standing.is_hidden_caution(db, key, ship_id, topic) {
        borrowing.cautions_to_lend(sister, topic) > 0
      }
    }
}

proof fn sisters_cautions_agree(
  db: State,
  user: User,
  topic: Topic,
  ship_id: Str,
  sister: ShipFile,
) {
  require files.is_faithful(db, user, sister) and files.are_sisters(db, ship_id, sister.id)
  require standing.is_never_refitted(db, ship_id, topic)
    and not standing.has_gap(db, ship_id, topic)
  claim is_counted_rightly(db, ship_id, sister, topic)

  prove every note in sister.notes {
    standing.is_hidden_caution(db, (note.ship_id, note.id), ship_id, topic)
      == (borrowing.may_lend(sister, note, topic) and note.observation.is_caution)
  }
}
