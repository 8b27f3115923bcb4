// The standings, which appear when voting closes.
import email { Email }
import fields
import server/backend { User }
import ./access
import ./account
import ./scoring { Standing }
import ./state { State }

pub type Wins = Decimal(2)

// `expected` and `score` are rounded, but `place` comes from the exact score.
pub data Placing {
  key number: Int,
  name: Text,
  cooks: List<Text>,
  place: Int,
  is_tied: Bool,
  is_winner: Bool,
  ballots: Int,
  wins: Int,
  expected: Wins,
  score: Wins,
}

pub Placing is fields.Fields

pub data Results { placings: List<Placing>, ballots: Int }

// Returns none until voting has closed.
export query standings(user: User, db: State, id: Text) -> Results? {
  access.Unveiled { pots, ballots } = try access.unveil(db, access.taster(db, user, id))
  ranked = scoring.standings(pots.keys(), ballots)
  placings = ranked.map(standing => {
    Standing { place, is_tied, is_winner, tally } = standing
    pot = pots.get(tally.pot) else panic("only these pots were ranked")
    Placing {
      number: tally.pot,
      name: pot.dish.name,
      cooks: pot.cooks.map(cook => cook_name(db, id, cook)),
      place,
      is_tied,
      is_winner,
      ballots: tally.ballots,
      wins: tally.wins,
      expected: Wins.units(scoring.hundredths(tally.expected)),
      score: Wins.units(scoring.hundredths(tally.score)),
    }
  })

  Results { placings, ballots: ballots.size }
}

// A cook who never joined still gets the credit, without giving away their whole address.
fn cook_name(db: State, id: Str, cook: Email) -> Text {
  (key, _) = db.tasters.find(it => it.email, (id, "{cook}")) else return cook.local_part
  account.name_of(db, key.1)
}
