// The organizer's list of who has joined.
import server/backend { User }
import ./access
import ./account
import ./state { State }

pub data ListedTaster { key id: Text, name: Text, email: Text }

export query list(user: User, db: State, id: Text) -> List<ListedTaster> {
  access.roster(db, access.organizer(db, user, id)).map(((user_id, taster)) => {
    ListedTaster { id: user_id, name: account.name_of(db, user_id), email: "{taster.email}" }
  })
}
