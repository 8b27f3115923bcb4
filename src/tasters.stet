// The organizer's list of who has joined, and who has voted.
import calls
import fields
import server/backend { User }
import server/private_rows { Private }
import ./access
import ./account
import ./ballot { Card, Notice }
import ./cook_offs
import ./state { State, Taster }

pub type Progress = undecided | not_started | voted | removed

pub data ListedTaster {
  key id: Text,
  name: Text,
  email: Text,
  progress: Progress,
  is_organizer: Bool,
}

pub ListedTaster is fields.Fields

export query list(user: User, db: State, id: Text) -> List<ListedTaster> {
  claim succeeds == db.is_organizer(id, user.id)

  host = access.organizer(db, user, id)
  voted = Set.of(db.cards.all_with_key(it => it.cast, id).keys().map(key => key.1))
  undecided = Set.of(db.cards.all_with_key(it => it.undecided, id).keys().map(key => key.1))
  access.roster(db, host).map(((user_id, taster)) => ListedTaster {
    id: user_id,
    name: account.name_of(db, user_id),
    email: "{taster.email}",
    progress: progress_of(taster.is_removed, voted.has(user_id), undecided.has(user_id)),
    is_organizer: user_id == user.id,
  })
}

table progress_of(is_removed: Bool, has_voted: Bool, is_undecided: Bool) -> Progress {
  true | _    | _    => :removed
  _    | true | _    => :voted
  _    | _    | true => :undecided
  _    | _    | _    => :not_started
}

// For a gatecrasher, or someone's second account. Their card is thrown away, and if they're let
// back in, their new one says so.
export mutation set_removed(
  user: User,
  edit db: State,
  id: Text,
  taster_id: Text,
  is_removed: Bool,
) {
  spec was_removed = (old db).tasters.row((id, taster_id))?.is_removed == true
  claim if succeeds { db.tasters.row((id, taster_id))?.is_removed == is_removed }
  claim if was_removed and not is_removed {
    succeeds == old (db.may_edit(id, user.id) and not db.is_full(id))
  }

  claim db.cards.differs_only_at((old db).cards, (id, taster_id))
  claim if not is_removed and not was_removed { identical(db.cards, (old db).cards) }

  phase = access.editor(db, user, id).viewer.cook_off.phase
  if taster_id == user.id {
    fail calls.invalid("You can't remove yourself from your own cook-off.")
  }

  key = (id, taster_id)
  taster = db.tasters.get(key) else fail calls.not_found("They haven't joined.")
  if taster.is_removed == is_removed { return }
  if not is_removed { cook_offs.check_has_room(db, id) }
  was_removed_in_setup = is_removed and phase is :setup
  db.tasters.put(key, Taster { ..taster, is_removed, was_removed_in_setup })
  if phase is :setup { return }
  if is_removed {
    db.cards.remove(key)
  } else if not taster.was_removed_in_setup {
    db.cards.put(key, Private(taster_id, Card { notice: Notice.removed }))
  }
}
