// Opens the saved cards and notes, which are private. A taster can read their own. The organizer's
// changes to other people's cards are in cutting.stet, and unveiling.stet gathers the ballots after
// the close. main.stet lists each function that may open one.
part cutting
part unveiling

import email { Email }
import server/private_rows { Private }
import ./access { Organizer, Viewer }
import ./ballot { Ballot, Card }
import ./lineup { PotNumber, Prize, PrizeNumber }
import ./state { Blurb, Pot, State, TasterKey }

fn open_card(db: State, key: TasterKey) -> Card {
  claim identical(result, db.card_at(key))

  stored = db.cards.get(key) else return Card {}
  stored.read(private_rows.read_as(key.1)) else panic("a card is saved under its owner's id")
}

pub fn own_card(db: State, viewer: Viewer) -> Card {
  claim identical(result, db.card_at((viewer.cook_off_id, viewer.user_id)))

  open_card(db, viewer.key())
}

pub fn own_note(db: State, viewer: Viewer, pot: Int) -> Blurb {
  stored = db.notes.get((viewer.cook_off_id, pot, viewer.user_id)) else return ""
  stored.read(private_rows.read_as(viewer.user_id))
    else panic("a note is saved under its owner's id")
}
