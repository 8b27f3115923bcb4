// What the server saves, and the rules that it follows. Rows are held in memory, and each change is
// synced to a log on disk before the reply is sent.
import email { Email }
import server/members
import server/saved_state
import server/store
import ../share/dishes { Dish }
import ./ballot { PotNumber }
import ./roles { Role }

// A form shows the message that follows each `where`.
pub type UserName = Text
  where not it.is_blank() and it.char_count() <= 100, "Enter a name of up to 100 characters."

pub type Title = Text
  where not it.is_blank() and it.char_count() <= 60, "Enter a name of up to 60 characters."

pub type Blurb = Text where it.char_count() <= 200, "Keep that to 200 characters."

// A pot's number is never used again, since it may be on a sign or on a screen that's out of date.
pub data CookOff {
  organizer_id: Text,
  code: Text,
  title: Title,
  description: Blurb,
  next_pot: PotNumber = 1,
}

pub data CookOffIndexes { code: store.Index<Text> }

pub CookOffIndexes is store.Indexes<Text, CookOff> {
  fn add_keys(edit self, _id: Text, cook_off: CookOff) { @code.add_unique(cook_off.code) }
}

// A cook-off's id, and then a user's.
pub type TasterKey = (Text, Text)

// `email` is the address that they sign in with, which they've shown is theirs.
pub data Taster { email: Email }

pub data TasterIndexes { user: store.Index<Text> }

pub TasterIndexes is store.Indexes<TasterKey, Taster> {
  fn add_keys(edit self, key: TasterKey, _taster: Taster) { @user.add(key.1) }
}

// A cook-off's id, and then a pot's number.
pub type PotKey = (Text, Int)

// Cooks go by their addresses, so that they can be named before they have accounts.
pub data Pot { dish: Dish, cooks: List<Email> }

pub type State {
  // By user id. Show these to others, and not email addresses.
  pub names: store.Table<Text, UserName> = store.Table(),
  pub cook_offs: store.Table<Text, CookOff, store.InMemory, CookOffIndexes> = store.Table(),
  pub tasters: store.Table<TasterKey, Taster, store.InMemory, TasterIndexes> = store.Table(),
  pub pots: store.Table<PotKey, Pot> = store.Table(),
}

pub State is store.Tables

pub const database = saved_state.Database<State>.new()

// Users sign in with an email address that they've shown is theirs. Their session is in a cookie.
pub const store_options: saved_state.Options = saved_state.Options {
  members: members.Options {
    token_transport: :cookie,
    names: :confirmed_emails,
    // So that an admin who leaves can be removed by another. Any admin can then demote or disable
    // the rest, so say that in your README.
    top_role: Role.admin.rank(),
  },
}

pub State is saved_state.Stored {
  keeps_members = true
  keeps_jobs = true
  staff_role = Role.staff.rank()  // The lowest rank for an export that takes `Staff`.

  // This runs after every change. If a rule is broken, nothing is saved.
  fn rules(before: State, after: State, edit tx: saved_state.Tx) {
    State { names, cook_offs, tasters, pots } = after

    only_own_name = names.all_changes(before.names, (member_id, _, _) => member_id == tx.user_id)
    tx.guard_rule(
      "only staff can set someone else's name",
      only_own_name or tx.role >= Role.staff.rank(),
    )

    by_organizer = cook_offs.all_old_rows(before.cook_offs, row => row.organizer_id == tx.user_id)
      and cook_offs.all_new_values(
        before.cook_offs,
        row => row.organizer_id,
        id => id == tx.user_id,
      )
    kept_by_organizer = tx.keeps_rule("only its organizer changes a cook-off", by_organizer)
    proved require kept_by_organizer

    by_themselves = tasters.all_changes(before.tasters, (key, _, _) => key.1 == tx.user_id)
    kept_by_themselves = tx.keeps_rule("tasters join by themselves", by_themselves)
    proved require kept_by_themselves

    pots_by_organizer = pots.all_changes(before.pots, (key, _, _) => {
      before.cook_offs.get(key.0)?.organizer_id == tx.user_id
    })

    kept_pots = tx.keeps_rule("only the organizer changes the pots", pots_by_organizer)
    proved require kept_pots
  }
}
