// What the claims in convoy_briefings.stet mean, and the lemmas that prove them. Nothing here runs.
part of convoy_briefings

// ## The words that the claims use
// A ship's own briefing is proved to go by `standing.of_note` too.

spec fn has_a_row_for_each_ship(db: State, user: User, briefing: ConvoyBriefing) -> Bool {
  db.convoys.row(briefing.convoy.id)?.plan == briefing.convoy.plan
    and briefing.rows.size == briefing.convoy.plan.order.size
    and every at, row in briefing.rows {
      row.ship.id == briefing.convoy.plan.order[at].ship_id
        and row.ship.place == at + 1
        and is_her_row(db, user, row)
    }
}

spec fn is_her_row(db: State, user: User, row: Row) -> Bool {
  db.ships.row(row.ship.id)?.particulars == row.particulars
    and row.ship.name == row.particulars.name
    and briefings.of_ship(user, db, row.ship.id) returns briefing
    and row.coverage == briefing.coverage
    and row.coverage.map(it => it.topic) == Topic.all
}

spec fn marks_her_gaps(db: State, row: Row) -> Bool {
  row.coverage.size == Topic.all.size and every topic: Topic {
    (row.coverage[Int(topic)].notes == 0) == has_none_in_use(db, row.ship.id, topic)
  }
}

spec fn has_her_keys(db: State, share: Share) -> Bool {
  db.ships.row(share.row.ship.id) is not none and every key: EntryKey {
    share.keys.has(key) == is_caution_for(db, key, share.row.ship.id)
  }
}

spec fn has_each_key(cautions: [Caution], shares: [Share]) -> Bool {
  every share in shares {
    every key: EntryKey {
      if share.keys.has(key) {
        any caution in cautions { (caution.note.ship_id, caution.note.id) == key }
      }
    }
  }
}

spec fn is_used_by(db: State, key: EntryKey, ship_id: Str) -> Bool {
  standing.of_note(db, key, ship_id) is :own | :borrowed
}

spec fn is_caution_for(db: State, key: EntryKey, ship_id: Str) -> Bool {
  standing.observation(db, key)?.is_caution == true and is_used_by(db, key, ship_id)
}

// The ships whose briefings use the note, in order, and how.
spec fn users(db: State, key: EntryKey, rows: [Row]) -> [Use] {
  rows.filter_map(row => match standing.of_note(db, key, row.ship.id) {
    :own => some(Use { ship: row.ship, is_own: true })
    :borrowed => some(Use { ship: row.ship, is_own: false })
    :history | :left_out => none
  })
}

// It's a caution as it was saved, and is put to just the ships that use it, of which there are
// some.
spec fn is_rightly_put(db: State, user: User, rows: [Row], caution: Caution) -> Bool {
  files.is_note_as_saved(db, user, caution.note)
    and caution.note.observation.is_caution
    and not caution.uses.is_empty()
    and caution.uses == users(db, (caution.note.ship_id, caution.note.id), rows)
}

// None is there twice, or below an older one.
spec fn are_in_order(cautions: [Caution]) -> Bool {
  cautions.all_distinct(it => (it.note.ship_id, it.note.id)) and every later in 0..cautions.size {
    every earlier in 0..later {
      cautions[earlier].note.observation.observed >= cautions[later].note.observation.observed
    }
  }
}

spec fn has_their_cautions(db: State, user: User, rows: [Row], shown: ConvoySection) -> Bool {
  are_in_order(shown.cautions)
    and (every caution in shown.cautions {
      caution.note.observation.topic == shown.topic and is_rightly_put(db, user, rows, caution)
    })
    and every key: EntryKey {
      every row in rows {
        if standing.observation(db, key)?.topic == shown.topic
            and is_caution_for(db, key, row.ship.id) {
          any caution in shown.cautions { (caution.note.ship_id, caution.note.id) == key }
        }
      }
    }
}

spec fn has_none_in_use(db: State, ship_id: Str, topic: Topic) -> Bool {
  every key: EntryKey {
    if standing.observation(db, key)?.topic == topic { not is_used_by(db, key, ship_id) }
  }
}

spec fn tells_what_is_missing(db: State, rows: [Row], shown: ConvoySection) -> Bool {
  silent = rows.filter(row => has_none_in_use(db, row.ship.id, shown.topic))
  hiding = rows.filter(row => on_her_tile(row, shown.topic) > 0)
  shown.silent == silent.map(row => row.ship)
    and shown.hiding
      == hiding.map(row => Hiding { ship: row.ship, count: on_her_tile(row, shown.topic) })
}

// A row's coverage is what the tiles of her own briefing show.
spec fn on_her_tile(row: Row, topic: Topic) -> Int {
  row.coverage.get(Int(topic))?.hidden_cautions else 0
}

// It isn't retired, is called a ship's own just if it was observed on her, and is otherwise put
// only to sisters of the ship that it was observed on.
spec fn does_not_mislead(db: State, caution: Caution) -> Bool {
  db.retirements.row((caution.note.ship_id, caution.note.id)) is none
    and every use in caution.uses {
      use.is_own == (use.ship.id == caution.note.ship_id)
        and (use.is_own or files.are_sisters(db, use.ship.id, caution.note.ship_id))
    }
}

// ## Lemmas

spec fn has_caution(shown: Section, key: EntryKey) -> Bool {
  (any note in shown.own {
    note.observation.is_caution and (note.ship_id, note.id) == key
  })
    or any note in shown.borrowed {
      note.observation.is_caution and (note.ship_id, note.id) == key
    }
}

spec fn is_used_as_shown(db: State, ship_id: Str, shown: Section) -> Bool {
  (coverage.of_section(shown).notes == 0) == has_none_in_use(db, ship_id, shown.topic)
    and every key: EntryKey {
      has_caution(shown, key)
        == (standing.observation(db, key)?.topic == shown.topic
          and is_caution_for(db, key, ship_id))
    }
}

proof fn sections_give_her_share(db: State, user: User, ship_id: Str, sections: [Section]) {
  require sections.map(it => it.topic) == Topic.all
  require every shown in sections { standing.is_exact(db, user, ship_id, shown) }
  claim every shown in sections { is_used_as_shown(db, ship_id, shown) }
  claim every topic: Topic { sections[Int(topic)].topic == topic }
  claim every key: EntryKey {
    caution_keys(sections).has(key) == is_caution_for(db, key, ship_id)
  }

  prove every shown in sections { is_used_as_shown(db, ship_id, shown) } by {
    section_agrees(db, user, ship_id, shown)
  }

  prove every key: EntryKey {
    if is_caution_for(db, key, ship_id) and standing.observation(db, key) is some(seen) {
      has_caution(sections[Int(seen.topic)], key)
    }
  }
}

proof fn section_agrees(db: State, user: User, ship_id: Str, shown: Section) {
  require standing.is_exact(db, user, ship_id, shown)
  claim is_used_as_shown(db, ship_id, shown)

  prove every note in shown.own {
    standing.observation(db, (note.ship_id, note.id)) == note.observation
  }

  prove every note in shown.borrowed {
    standing.observation(db, (note.ship_id, note.id)) == note.observation
  }

  if shown.own.size > 0 {
    prove is_used_by(db, (shown.own[0].ship_id, shown.own[0].id), ship_id)
  }

  if shown.borrowed.size > 0 {
    prove is_used_by(db, (shown.borrowed[0].ship_id, shown.borrowed[0].id), ship_id)
  }
}

// These are the cautions that the ships use, on all topics.
spec fn are_their_cautions(db: State, user: User, rows: [Row], cautions: [Caution]) -> Bool {
  are_in_order(cautions)
    and (every caution in cautions { is_rightly_put(db, user, rows, caution) })
    and every row in rows {
      every key: EntryKey {
        if is_caution_for(db, key, row.ship.id) {
          any caution in cautions { (caution.note.ship_id, caution.note.id) == key }
        }
      }
    }
}

proof fn every_topic_is_right(db: State, user: User, rows: [Row], cautions: [Caution]) {
  require every row in rows { marks_her_gaps(db, row) }
  require are_their_cautions(db, user, rows, cautions)
  claim every topic in Topic.all {
    has_their_cautions(db, user, rows, section(topic, rows, cautions))
      and tells_what_is_missing(db, rows, section(topic, rows, cautions))
  }

  prove every topic in Topic.all {
    has_their_cautions(db, user, rows, section(topic, rows, cautions))
      and tells_what_is_missing(db, rows, section(topic, rows, cautions))
  } by {
    topic_has_their_cautions(db, user, topic, rows, cautions)
    topic_tells_what_is_missing(db, topic, rows, cautions)
  }
}

proof fn topic_has_their_cautions(
  db: State,
  user: User,
  topic: Topic,
  rows: [Row],
  cautions: [Caution],
) {
  require every row in rows { row.coverage.size == Topic.all.size }
  require are_their_cautions(db, user, rows, cautions)
  claim has_their_cautions(db, user, rows, section(topic, rows, cautions))
}

proof fn topic_tells_what_is_missing(db: State, topic: Topic, rows: [Row], cautions: [Caution]) {
  require every row in rows { marks_her_gaps(db, row) }
  claim tells_what_is_missing(db, rows, section(topic, rows, cautions))

  filter_same(
    rows,
    row => row.coverage[Int(topic)].notes == 0,
    row => has_none_in_use(db, row.ship.id, topic),
  )
  filter_same(
    rows,
    row => row.coverage[Int(topic)].hidden_cautions > 0,
    row => on_her_tile(row, topic) > 0,
  )
}
