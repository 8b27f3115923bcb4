// What the organizer does to the cook-off as a whole.
import calls { Edit }
import server/backend { After, Tx, User }
import ../share/limits { min_pots }
import ./access
import ./cook_offs { Details }
import ./join_code
import ./lineup { quoted_prize_names }
import ./state { CookOff, PotKey, State, TasterKey }

export mutation describe(user: User, edit db: State, id: Text, change: Edit<Details>) -> Details {
  claim identical(db.cards, (old db).cards)

  cook_off = access.editor(db, user, id).viewer.cook_off
  details = change.over(Details(cook_off))
  db.cook_offs.put(id, CookOff {
    ..cook_off,
    title: details.title,
    description: details.description,
  })

  details
}

// For a code that has got out. A transaction can't draw random numbers, so the code is made first.
export mutation draw_code(_user: User, id: Text) -> After<NewCode, ()> {
  After(NewCode { id, code: join_code.random() })
}

data NewCode { id: Text, code: Text }

NewCode is backend.Change {
  fn save(self, user: User, edit db: State, edit _tx: Tx) {
    claim if succeeds {
      (old db).may_edit(@id, user.id)
        and (old db).cook_offs.row(@id) is some(was)
        and was.code != @code
        and identical(db.cook_offs.row(@id), some(CookOff { ..was, code: @code }))
    }

    claim db.cook_offs.differs_only_at((old db).cook_offs, @id)
    claim identical(db, State { ..old db, cook_offs: db.cook_offs })

    cook_off = access.editor(db, user, @id).viewer.cook_off
    if cook_off.code == @code {
      fail calls.invalid("The same code came up. Please try again.")
    }

    db.cook_offs.put(@id, CookOff { ..cook_off, code: @code })
  }
}

export mutation open_voting(user: User, edit db: State, id: Text) {
  claim identical(db.cards, (old db).cards)
  claim if succeeds and (old db).cook_offs.row(id)?.phase == :setup {
    every _, prize in db.prizes_in(id) { prize.pots.size >= 2 }
  }

  cook_off = access.editor(db, user, id).viewer.cook_off
  if db.pots.count_under(id) < min_pots {
    fail calls.invalid("List at least two pots before you open voting.")
  }

  short = cook_off.prizes.values().filter(prize => prize.pots.size < min_pots)
  if cook_off.phase is :setup and not short.is_empty() {
    fail calls.invalid(
      "Enter at least two pots in {quoted_prize_names(short)} before you open voting."
    )
  }

  db.cook_offs.put(id, CookOff { ..cook_off, phase: :voting })
}

export mutation close_voting(user: User, edit db: State, id: Text) {
  claim succeeds == old (db.is_organizer(id, user.id) and db.cook_offs.row(id)?.phase != :setup)
  claim if succeeds { db.cook_offs.row(id)?.phase == :closed }
  claim identical(db, State { ..old db, cook_offs: db.cook_offs })

  cook_off = access.organizer(db, user, id).viewer.cook_off
  match cook_off.phase {
    :setup => fail calls.invalid("Voting hasn't opened yet.")
    :voting => db.cook_offs.put(id, CookOff { ..cook_off, phase: :closed })
    :closed => {}
  }
}

export mutation delete(user: User, edit db: State, id: Text) {
  claim identical(db.cards, (old db).cards)
  claim if succeeds and (old db).is_valid() { db.is_valid() }

  if access.organizer(db, user, id).viewer.cook_off.phase is not :setup {
    fail calls.invalid("A cook-off can't be deleted once voting has opened.")
  }

  for key in db.pots.all().under(id).keys() {
    invariant every pot: PotKey {
      db.pots.row(pot) is none or identical(db.pots.row(pot), (old db).pots.row(pot))
    }

    db.pots.remove(key)
  }

  for key in db.tasters.all().under(id).keys() {
    invariant every taster: TasterKey {
      db.tasters.row(taster) is none
        or identical(db.tasters.row(taster), (old db).tasters.row(taster))
    }

    db.tasters.remove(key)
  }

  db.cook_offs.remove(id)
}
