// The one briefing that an officer gets on a ship.
import server/backend { User }
import ../share/topics { Topic }
import ./access
import ./borrowing { HiddenCautions, Note, Section, ShipFile }
import ./coverage { Coverage }
import ./files
import ./groups { Group }
import ./refits { Refit }
import ./ships { Ship }
import ./standing
import ./state { EntryKey, State }

// `refitted` has the topics that she neither lends nor borrows.
pub data Sister { key id: Text, name: Text, refitted: List<Topic> }

// There's a section for every topic, so that a gap shows as one.
pub data Briefing {
  ship: Ship,
  is_removable: Bool,
  group: Group?,
  sisters: List<Sister>,
  refits: List<Refit>,
  sections: List<Section>,
  coverage: List<Coverage>,
}

export query of_ship(user: User, db: State, id: Text) -> Briefing {
  // That her group exists is one of State's invariants.
  claim succeeds
    == (db.ships.row(id) is some(saved)
      and (saved.group_id is not some(group_id) or db.groups.row(group_id) is not none))

  claim if succeeds {
    result.ship.id == id and db.ships.row(id)?.particulars == result.ship.particulars
  }

  // Nothing is missing, and nothing is extra.
  claim if succeeds {
    result.sections.map(section => section.topic) == Topic.all
      and every section in result.sections { standing.is_exact(db, user, id, section) }
  }

  claim if succeeds {
    every section in result.sections {
      standing.counts_hidden_cautions(db, id, section.topic, section.hidden)
    }
  }

  // This says apart from standing.stet what would harm an officer, in case that has a slip.
  claim if succeeds {
    every section in result.sections { does_not_mislead(db, user, id, section) }
  }

  claim if succeeds { result.coverage == result.sections.map(coverage.of_section) }

  // The page explains each gap by these.
  claim if succeeds { lists_her_sisters(db, id, result.sisters) }
  claim if succeeds { result.sisters.all_distinct(sister => sister.id) }

  ship = access.ship(db, user, id)
  (file, sisters) = (files.of_ship(db, user, id), files.of_sisters(db, user, id))
  sections = Topic.all.map(topic => borrowing.section(topic, file, sisters))
  prove every topic in Topic.all {
    standing.is_exact(db, user, id, borrowing.section(topic, file, sisters))
      and does_not_mislead(db, user, id, borrowing.section(topic, file, sisters))
      and standing.counts_hidden_cautions(
        db,
        id,
        topic,
        borrowing.section(topic, file, sisters).hidden,
      )
  } by {
    section_is_exact(db, user, topic, file, sisters)
    section_does_not_mislead(db, user, topic, file, sisters)
    section_counts_hidden_cautions(db, user, topic, file, sisters)
  }

  prove every sister in sisters {
    every topic: Topic {
      borrowing.is_as_built(sister, topic) == standing.is_never_refitted(db, sister.id, topic)
    }
  }

  Briefing {
    ship: Ship { id, particulars: ship.particulars },
    is_removable: ships.is_removable(db, id, ship),
    group: ship.group_id.map(group_id => groups.get(db, group_id)),
    sisters: sisters.map(sister => Sister(sister)).sorted_by(sister => sister.name[..]),
    refits: refits.of_ship(db, id),
    coverage: sections.map(coverage.of_section),
    sections,
  }
}

fn Sister.new(file: ShipFile) -> Sister {
  claim result.id == file.id and result.name == file.name
  claim every topic: Topic {
    result.refitted.has(topic) != borrowing.is_as_built(file, topic)
  }

  refitted = Topic.all.filter(topic => borrowing.last_refit(file, topic) is not none)
  Sister { id: file.id, name: file.name, refitted }
}

spec fn lists_her_sisters(db: State, ship_id: Str, sisters: [Sister]) -> Bool {
  (every sister in sisters {
    files.are_sisters(db, ship_id, sister.id)
      and db.ships.row(sister.id)?.particulars.name == sister.name
      and every topic: Topic {
        sister.refitted.has(topic) != standing.is_never_refitted(db, sister.id, topic)
      }
  })
    and every other: Text {
      if files.are_sisters(db, ship_id, other) {
        any sister in sisters { sister.id == other }
      }
    }
}

// ## What must never be in a briefing
// This goes by the saved rows themselves, so it also covers the code that reads them.

spec fn does_not_mislead(db: State, user: User, ship_id: Str, section: Section) -> Bool {
  (every note in section.own { note.ship_id == ship_id and not is_outdated(db, note) })
    and (every note in section.history { note.ship_id == ship_id })
    and (every note in section.borrowed { can_stand_in(db, note, ship_id) })
    and (every note in section.own + section.borrowed {
      db.retirements.row((note.ship_id, note.id)) is none
    })
    and every note in section.own + section.history + section.borrowed {
      note.observation.topic == section.topic and files.is_note_as_saved(db, user, note)
    }
}

// The ship that it was observed on has had a refit of its topic since.
spec fn is_outdated(db: State, note: Note) -> Bool {
  any refit_id: Text {
    db.refits.row((note.ship_id, refit_id)) is some(refit)
      and refit.work.topics.has(note.observation.topic)
      and refit.work.finished >= note.observation.observed
  }
}

// It's from a sister of this ship, and neither of them has ever had a refit of its topic.
spec fn can_stand_in(db: State, note: Note, ship_id: Str) -> Bool {
  files.are_sisters(db, ship_id, note.ship_id)
    and is_never_refitted(db, ship_id, note.observation.topic)
    and is_never_refitted(db, note.ship_id, note.observation.topic)
}

spec fn is_never_refitted(db: State, ship_id: Str, topic: Topic) -> Bool {
  every refit_id: Text {
    if db.refits.row((ship_id, refit_id)) is some(refit) { not refit.work.topics.has(topic) }
  }
}

// ## Lemmas

proof fn section_does_not_mislead(
  db: State,
  user: User,
  topic: Topic,
  ship: ShipFile,
  sisters: [ShipFile],
) {
  require files.is_faithful(db, user, ship)
  require every sister in sisters {
    files.are_sisters(db, ship.id, sister.id) and files.is_faithful(db, user, sister)
  }

  claim does_not_mislead(db, user, ship.id, borrowing.section(topic, ship, sisters))

  section = borrowing.section(topic, ship, sisters)
  prove every note in section.own { ship.notes.has(note) and note.retirement is none }
  prove every note in section.own {
    files.is_note_as_saved(db, user, note) and not is_outdated(db, note)
  }

  prove every note in section.history { files.is_note_as_saved(db, user, note) }
  prove every note in section.borrowed {
    files.is_note_as_saved(db, user, note) and note.retirement is none
  }

  prove every note in section.borrowed { can_stand_in(db, note, ship.id) }
}

proof fn section_is_exact(
  db: State,
  user: User,
  topic: Topic,
  ship: ShipFile,
  sisters: [ShipFile],
) {
  require files.is_faithful(db, user, ship) and files.are_her_sisters(db, user, ship.id, sisters)
  claim standing.is_exact(db, user, ship.id, borrowing.section(topic, ship, sisters))

  section = borrowing.section(topic, ship, sisters)
  standing.file_agrees(db, user, ship, topic)
  prove every sister in sisters {
    borrowing.is_as_built(sister, topic) == standing.is_never_refitted(db, sister.id, topic)
  }

  prove standing.are_exactly(db, user, ship.id, topic, :own, section.own)
  prove standing.are_exactly(db, user, ship.id, topic, :history, section.history)
  prove section.own.is_empty() == standing.has_gap(db, ship.id, topic)
  prove borrowing.are_apart(sisters)
  prove standing.are_exactly(db, user, ship.id, topic, :borrowed, section.borrowed)
}

proof fn section_counts_hidden_cautions(
  db: State,
  user: User,
  topic: Topic,
  ship: ShipFile,
  sisters: [ShipFile],
) {
  require files.is_faithful(db, user, ship) and files.are_her_sisters(db, user, ship.id, sisters)
  claim standing.counts_hidden_cautions(
    db,
    ship.id,
    topic,
    borrowing.section(topic, ship, sisters).hidden,
  )

  section = borrowing.section(topic, ship, sisters)
  standing.file_agrees(db, user, ship, topic)
  prove section.own.is_empty() == standing.has_gap(db, ship.id, topic)
  if not section.own.is_empty() and borrowing.is_as_built(ship, topic) {
    counts_agree(db, user, topic, ship.id, sisters, section.hidden)
  }
}

// Where her own notes are all that keeps her from borrowing, counts that are right for her sisters'
// files are right for the saved rows.
proof fn counts_agree(
  db: State,
  user: User,
  topic: Topic,
  ship_id: Str,
  sisters: [ShipFile],
  hidden: [HiddenCautions],
) {
  require files.are_her_sisters(db, user, ship_id, sisters)
  require standing.is_never_refitted(db, ship_id, topic)
    and not standing.has_gap(db, ship_id, topic)
  require borrowing.counts_their_cautions(hidden, sisters, topic)
  claim standing.counts_hidden_cautions(db, ship_id, topic, hidden)

  prove borrowing.are_apart(sisters)
  prove every sister in sisters { is_counted_rightly(db, ship_id, sister, topic) } by {
    sisters_cautions_agree(db, user, topic, ship_id, sister)
  }

  prove every counted in hidden {
    counted.count == standing.hidden_on(db, counted.ship_id, ship_id, topic)
  }

  prove every counted in hidden {
    db.ships.row(counted.ship_id)?.particulars.name == counted.ship_name
      and db.ships.row(counted.ship_id)?.particulars.imo == counted.ship_imo
  }

  prove every key: EntryKey {
    if standing.is_hidden_caution(db, key, ship_id, topic) {
      any sister in sisters {
        sister.id == key.0 and borrowing.cautions_to_lend(sister, topic) > 0
      }
    }
  }
}

spec fn is_counted_rightly(db: State, ship_id: Str, sister: ShipFile, topic: Topic) -> Bool {
  borrowing.cautions_to_lend(sister, topic) == standing.hidden_on(db, sister.id, ship_id, topic)
    and every key: EntryKey {
      if key.0 == sister.id and standing.is_hidden_caution(db, key, ship_id, topic) {
        borrowing.cautions_to_lend(sister, topic) > 0
      }
    }
}

proof fn sisters_cautions_agree(
  db: State,
  user: User,
  topic: Topic,
  ship_id: Str,
  sister: ShipFile,
) {
  require files.is_faithful(db, user, sister) and files.are_sisters(db, ship_id, sister.id)
  require standing.is_never_refitted(db, ship_id, topic)
    and not standing.has_gap(db, ship_id, topic)
  claim is_counted_rightly(db, ship_id, sister, topic)

  prove every note in sister.notes {
    standing.is_hidden_caution(db, (note.ship_id, note.id), ship_id, topic)
      == (borrowing.may_lend(sister, note, topic) and note.observation.is_caution)
  }
}
