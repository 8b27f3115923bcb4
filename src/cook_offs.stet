// Hosting a cook-off, and finding one's own.
import server/backend { Tx, User }
import ./access
import ./state { Blurb, CookOff, State, Title }

pub data Details { title: Title, description: Blurb }

pub data Overview { key id: Text, details: Details }

export query mine(user: User, db: State) -> List<Overview> {
  access.cook_offs_of(db, user).map(((id, cook_off)) => {
    Overview { id, details: Details { title: cook_off.title, description: cook_off.description } }
  })
}

export mutation host(user: User, edit db: State, edit tx: Tx, details: Details) -> Text {
  Details { title, description } = details
  id = tx.new_id()
  db.cook_offs.insert(id, CookOff { organizer_id: user.id, title, description })
  id
}
