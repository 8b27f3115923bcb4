// Proves that a query's reply or refusal doesn't depend on someone else's secret. Each function
// asks, changes the secret and asks again. Nothing calls this code, and secrets.tests has the rest.
import server/backend { User }
import server/private_rows { Private }
import ./ballot { Card }
import ./cook_offs
import ./pots
import ./prizes
import ./results
import ./state { Blurb, State, TasterKey }
import ./tasters
import ./turnout
import ./voting

// Every query about cook-offs. Add a case for each new one.
pub type Query =
  | mine
  | invitation
  | overview
  | pots
  | prizes
  | tasters
  | sheet
  | turnout
  | standings

type Reply =
  | mine(List<cook_offs.Overview>)
  | invitation(cook_offs.Invitation)
  | overview(cook_offs.Overview)
  | pots(List<pots.ListedPot>)
  | prizes(List<prizes.ListedPrize>)
  | tasters(List<tasters.ListedTaster>)
  | sheet(voting.Sheet)
  | turnout(turnout.Turnout)
  | standings(results.Results?)

// `argument` is a cook-off's id, or its code.
pub data Request { query: Query, argument: Text }

type Outcome<T, E> = replied(T) | refused(E)

fn outcome<T, E>(ask: fn() -> T fails E) -> Outcome<T, E> {
  :replied(ask() catch refusal { return :refused(refusal) })
}

fn answer(db: State, user: User, request: Request) -> Reply {
  Request { query, argument } = request
  match query {
    :mine => :mine(cook_offs.mine(user, db))
    :invitation => :invitation(cook_offs.invitation(user, db, argument))
    :overview => :overview(cook_offs.overview(user, db, argument))
    :pots => :pots(pots.list(user, db, argument))
    :prizes => :prizes(prizes.list(user, db, argument))
    :tasters => :tasters(tasters.list(user, db, argument))
    :sheet => :sheet(voting.sheet(user, db, argument))
    :turnout => :turnout(turnout.so_far(user, db, argument))
    :standings => :standings(results.standings(user, db, argument))
  }
}

pub fn another_tasters_note_changes_no_reply(
  edit db: State,
  user: User,
  request: Request,
  key: (Text, Int, Text),
  note: Blurb,
) -> ProofOnly<Bool> fails nothing {
  claim result

  if key.2 == user.id { return proof_only(true) }
  before = outcome(() => answer(db, user, request))
  db.notes.put(key, Private(key.2, note))
  after = outcome(() => answer(db, user, request))
  proof_only(identical(before, after))
}

// Someone else's card only shows in the turnout, the organizer's roster and the final standings.
pub fn another_tasters_card_changes_only_counts(
  edit db: State,
  user: User,
  request: Request,
  key: TasterKey,
  card: Card,
) -> ProofOnly<Bool> fails nothing {
  claim result

  cook_off = db.cook_offs.get(request.argument)
  may_show = match request.query {
    :turnout => true
    :tasters => cook_off?.organizer_id == user.id
    :standings => cook_off?.phase == :closed
    else => false
  }

  if key.1 == user.id or may_show { return proof_only(true) }
  before = outcome(() => answer(db, user, request))
  db.cards.put(key, Private(key.1, card))
  after = outcome(() => answer(db, user, request))
  proof_only(identical(before, after))
}
