// Hosting a cook-off, joining one, and finding one's own.
import calls
import email { Email }
import server/backend { After, Tx, User }
import ../share/limits { max_hosted, max_tasters }
import ./access { Viewer }
import ./account
import ./addresses
import ./join_code
import ./state { Blurb, CookOff, Phase, State, Taster, TasterKey, Title }

pub data Details { title: Title, description: Blurb }

pub fn Details.new(cook_off: CookOff) -> Details {
  Details { title: cook_off.title, description: cook_off.description }
}

pub data Overview {
  key id: Text,
  details: Details,
  phase: Phase,
  code: Text,
  organizer: Text,
  is_organizer: Bool,
  taster_count: Int,
}

fn Overview.new(db: State, viewer: Viewer) -> Overview {
  Overview {
    id: viewer.cook_off_id,
    details: Details(viewer.cook_off),
    phase: viewer.cook_off.phase,
    code: viewer.cook_off.code,
    organizer: account.name_of(db, viewer.cook_off.organizer_id),
    is_organizer: viewer.is_organizer(),
    taster_count: db.tasters.count_by(it => it.cook_off, viewer.cook_off_id),
  }
}

export query mine(user: User, db: State) -> List<Overview> {
  access.cook_offs_of(db, user).map(viewer => Overview(db, viewer))
}

export query overview(user: User, db: State, id: Text) -> Overview {
  claim succeeds == db.is_taster(id, user.id)

  Overview(db, access.taster(db, user, id))
}

// A transaction can't draw random numbers, so the code is made first.
export mutation host(_user: User, details: Details) -> After<NewCookOff, Text> {
  After(NewCookOff { details, code: join_code.random() })
}

data NewCookOff { details: Details, code: Text }

NewCookOff is backend.Change {
  fn save(self, user: User, edit db: State, edit tx: Tx) -> Text {
    claim identical(db.cards, (old db).cards)

    if db.cook_offs.count_by(it => it.organizer, user.id) >= max_hosted {
      fail calls.invalid("An account can host up to {max_hosted} cook-offs.")
    }

    Details { title, description } = @details
    id = tx.new_id()
    db.cook_offs.insert(id, CookOff { organizer_id: user.id, code: @code, title, description })
    add_taster(edit db, tx, id)
    id
  }
}

pub data Invitation { details: Details, organizer: Text }

export query invitation(_user: User, db: State, code: Text) -> Invitation {
  claim succeeds == any id: Text { db.has_code(id, join_code.tidy(code)) }

  (_, cook_off) = access.invitation(db, join_code.tidy(code))
  Invitation { details: Details(cook_off), organizer: account.name_of(db, cook_off.organizer_id) }
}

// Returns the cook-off's id. Joining again changes nothing, even for someone who was removed.
export mutation join(user: User, edit db: State, edit tx: Tx, code: Text) -> Text {
  claim identical(db.cards, (old db).cards)

  // Only a cook-off's current code lets anyone in, and it brings back nobody who was removed.
  claim if succeeds { (old db).has_code(result, join_code.tidy(code)) }
  claim every key: TasterKey {
    identical(db.tasters.row(key), (old db).tasters.row(key))
      or ((old db).tasters.row(key) is none and (old db).has_code(key.0, join_code.tidy(code)))
  }

  (id, _) = access.invitation(db, join_code.tidy(code))
  if not db.tasters.has((id, user.id)) { add_taster(edit db, tx, id) }
  access.taster(db, user, id).cook_off_id
}

// Removed tasters take no place, so that gatecrashers can't keep a cook-off full.
pub fn check_has_room(db: State, id: Str) {
  if db.tasters.count_by(it => it.cook_off, id) >= max_tasters {
    fail calls.invalid("This cook-off is full.")
  }
}

fn add_taster(edit db: State, tx: Tx, id: Str) {
  spec own_address = Email.read(tx.members.get(tx.user_id)?.name else "")
  spec is_plain = own_address is some(known) and not known.local_part.has('+')
  claim db.tasters.differs_only_at((old db).tasters, (id, tx.user_id))
  claim succeeds == (is_plain and not (old db).is_full(id))
  claim if succeeds {
    db.tasters.row((id, tx.user_id)) is some(taster) and own_address == taster.email
  }

  check_has_room(db, id)

  // Cooks are known by their addresses, so someone without one could vote for their own pot.
  address = Email.read(tx.members.get(tx.user_id)?.name else "")
    else fail calls.invalid("Your account's email address can't be used in a cook-off.")

  if addresses.has_tag(address) {
    fail calls.invalid(
      "Your address has a +tag, so you can't join or host another cook-off. Use an account without the tag."
    )
  }

  db.tasters.insert((id, tx.user_id), Taster { email: address })
}
