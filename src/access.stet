// Who may see and do what. Queries and mutations get their rows from these functions, and don't
// test the user themselves. For a card or a note, they take their Viewer to cards.stet.
import calls
import email { Email }
import server/backend { User }
import ../share/dishes { Dish }
import ./lineup { Prize, PrizeNumber }
import ./state { CookOff, Pot, State, Taster, TasterKey }

// A user and a cook-off that they're in. Only this module can make one.
pub check Viewer {
  pub readonly user_id: Text,
  pub readonly email: Email,
  pub readonly cook_off_id: Text,
  pub readonly cook_off: CookOff,
}

// A stranger can't tell whether the cook-off exists.
pub fn taster(db: State, user: User, id: Str) -> Viewer {
  claim succeeds == db.is_taster(id, user.id)
  claim if succeeds { result.user_id == user.id and result.cook_off_id == id }

  (some(cook_off), some(member)) = (db.cook_offs.get(id), db.tasters.get((id, user.id)))
    else fail calls.not_found("You aren't in this cook-off. Ask its organizer for the code.")

  if member.is_removed {
    fail calls.forbidden("The organizer has removed you from this cook-off.")
  }

  Viewer { user_id: user.id, email: member.email, cook_off_id: id, cook_off }
}

pub fn Viewer.key(self) -> TasterKey { (@cook_off_id, @user_id) }

pub fn Viewer.is_organizer(self) -> Bool { @cook_off.organizer_id == @user_id }

// A taster who may change their card now.
pub fn voter(db: State, user: User, id: Str) -> Viewer {
  viewer = taster(db, user, id)
  match viewer.cook_off.phase {
    :setup => fail calls.invalid("Voting hasn't opened yet.")
    :voting => viewer
    :closed => fail calls.invalid("Voting has closed, so that change wasn't counted.")
  }
}

// A viewer who organizes their cook-off.
pub check Organizer { pub readonly viewer: Viewer }

pub fn organizer(db: State, user: User, id: Str) -> Organizer {
  viewer = taster(db, user, id)
  if not viewer.is_organizer() { fail calls.forbidden("Only the organizer can do that.") }
  Organizer { viewer }
}

// The organizer of a cook-off that can still be changed.
pub fn editor(db: State, user: User, id: Str) -> Organizer {
  host = organizer(db, user, id)
  if host.viewer.cook_off.phase is :closed {
    fail calls.invalid("Voting has closed, so this cook-off can't be changed.")
  }

  host
}

// The organizer of a cook-off whose list of prizes can still be changed.
pub fn planner(db: State, user: User, id: Str) -> Organizer {
  host = organizer(db, user, id)
  if host.viewer.cook_off.phase is not :setup {
    fail calls.invalid("Prizes can't be added, renamed or deleted once voting has opened.")
  }

  host
}

pub fn prize(cook_off: CookOff, number: PrizeNumber) -> Prize {
  cook_off.prizes.get(number) else fail calls.invalid("That prize has been deleted.")
}

// The cook-offs that the user is in, newest first.
pub fn cook_offs_of(db: State, user: User) -> List<Viewer> {
  keys = db.tasters.all_with_key(it => it.user, user.id).reversed().keys()
  keys.map(key => taster(db, user, key.0))
}

// Whoever has a cook-off's code is invited to it. This returns its id too.
pub fn invitation(db: State, code: Str) -> (Text, CookOff) {
  db.cook_offs.find(it => it.code, code)
    else fail calls.not_found("No cook-off has that code. Check it with the organizer.")
}

// The tasters and their ids.
pub fn roster(db: State, host: Organizer) -> List<(Text, Taster)> {
  db.tasters.all().under(host.viewer.cook_off_id).map(row => (row.key().1, row.value()))
}

// The pots and their numbers, with who cooked them.
pub fn pots_with_cooks(db: State, host: Organizer) -> List<(Int, Pot)> {
  db.pots.all().under(host.viewer.cook_off_id).map(row => (row.key().1, row.value()))
}

// All that a taster knows of a pot until voting closes.
pub data BlindPot { number: Int, dish: Dish, is_own: Bool }

pub fn blind_pots(db: State, viewer: Viewer) -> List<BlindPot> {
  db.pots.all().under(viewer.cook_off_id).map(row => {
    Pot { dish, cooks } = row.value()
    BlindPot { number: row.key().1, dish, is_own: cooks.has(viewer.email) }
  })
}

pub fn check_may_tick(db: State, viewer: Viewer, number: Int) {
  pot = db.pots.get((viewer.cook_off_id, number))
    else fail calls.invalid("That pot has been removed.")
  if pot.cooks.has(viewer.email) {
    fail calls.forbidden("Your own pot can't be on your ballot.")
  }
}
