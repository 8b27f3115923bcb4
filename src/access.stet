// Who may see and do what. Queries and mutations get their rows from these functions, and don't
// test the user themselves.
import server/backend { User }
import ./state { CookOff, State }

// The user's cook-offs and their ids, newest first.
pub fn cook_offs_of(db: State, user: User) -> List<(Text, CookOff)> {
  db.cook_offs.all_with_key(it => it.organizer, user.id).reversed().to_list()
}
