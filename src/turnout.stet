// What everyone sees while voting is open. It comes from the cards' indexes, which don't know the
// favorites, or which pots were picked.
import server/backend { User }
import ./access
import ./state { State }

pub data Traffic { key number: Int, name: Text, visitors: Int, needs_visitors: Bool }

pub data PickCount { key number: Int, name: Text, picks: Int }

// `undecided` counts the tasters who have ticked a pot, but haven't chosen a favorite.
pub data Turnout { pots: List<Traffic>, ballots: Int, undecided: Int, prizes: List<PickCount> }

export query so_far(user: User, db: State, id: Text) -> Turnout {
  claim succeeds == db.is_taster(id, user.id)

  viewer = access.taster(db, user, id)
  pots = access.blind_pots(db, viewer)
  counts = pots.map(pot => db.cards.count_by(it => it.visited, (id, pot.number)))
  traffic = List.filled_by(pots.size, i => Traffic {
    number: pots[i].number,
    name: pots[i].dish.name,
    visitors: counts[i],
    needs_visitors: is_below_average(counts[i], counts),
  })

  Turnout {
    pots: traffic,
    ballots: db.cards.count_by(it => it.cast, id),
    undecided: db.cards.count_by(it => it.undecided, id),
    prizes: viewer.cook_off.prizes.map((number, prize) => PickCount {
      number,
      name: prize.name,
      picks: db.cards.count_by(it => it.picked, (id, number)),
    }),
  }
}

fn is_below_average(count: Int, counts: [Int]) -> Bool { count * counts.size < counts.sum() }

expect is_below_average(2, [2, 2, 3])
expect not is_below_average(2, [1, 2, 3])
expect not is_below_average(0, [0, 0])
