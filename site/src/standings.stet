// The winners, and every pot's place.
import icons { Icon }
import locale
import extra/data_table { Query }
import ../../share/limits { max_pots, min_pots }
import ../../src/results { Placing, PrizeResults, Results, Wins }
import ./dish_views { PotTitle }

// With `is_brief`, a tie is shown by pot numbers alone.
pub view Winners(outcome: Results, is_brief: Bool = false) {
  live winners = outcome.placings.filter(it => it.is_winner)

  <div class="hero">
    <span class="emblem"><Icon name={icons.trophy}/></span>
    if outcome.ballots == 0 {
      <h2>"Nobody voted"</h2>
    } else if @winners.is_empty() {
      <h2>"It's a dead heat"</h2>
      <p>"Every pot did exactly as well as luck would have it."</p>
    } else {
      <p class="muted">
        if @winners.size == 1 { "The winner" } else { "Joint winners" }
        " · {outcome.ballots.with_noun("ballot", "ballots")} cast in all"
      </p>
    }
    if is_brief and @winners.size > 1 {
      <TiedPots winners={@winners}/>
    } else {
      for winner in @winners {
        <h2>{winner.name}</h2>
        if not winner.cooks.is_empty() { <strong>"by {locale.list(winner.cooks)}"</strong> }
        <p>
          "It has {winner.wins.with_noun("win", "wins")} from {winner.ballots.with_noun("ballot", "ballots")}. Luck alone would have given it {winner.expected}."
        </p>
      }
    }
  </div>
}

pub view PrizeWinners(prizes: [PrizeResults], is_brief: Bool = false) {
  <ul class="tiles awards">
    for prize in prizes {
      winners = prize.placings.filter(it => it.is_winner)
      <li class="card award">
        <h3>
          <Icon name={icons.award}/>
          <span class="prize-name">{prize.name}</span>
          if winners.size > 1 { " " <small class="muted">"Joint winners"</small> }
        </h3>
        if prize.placings.size < min_pots {
          <p class="muted">"No winner, since it was left with fewer than two pots."</p>
        } else if prize.ballots == 0 {
          <p class="muted">"No winner, since it had no picks at the close."</p>
        } else if winners.is_empty() {
          <p class="muted">"No winner, since it's a dead heat."</p>
        }
        if is_brief and winners.size > 1 {
          <TiedPots winners={winners}/>
        } else {
          for winner in winners {
            <PotTitle number={winner.number} name={winner.name}/>
            if not winner.cooks.is_empty() { <p class="muted">"by {locale.list(winner.cooks)}"</p> }
          }
        }
      </li>
    }
  </ul>
}

view TiedPots(winners: [Placing]) {
  <p class="tied" class.many={winners.size > 8}>
    "Pots {locale.list(winners.map(it => "{it.number}"))}"
  </p>
}

pub view PrizeStandings(prize: PrizeResults) {
  <section class="stack prize-standings">
    <h2>{prize.name}" " <small class="muted">{prize.ballots.with_noun("pick", "picks")}</small></h2>
    <Standings placings={prize.placings} label="Standings for {prize.name}"/>
  </section>
}

pub view Standings(placings: List<Placing>, label: Str = "Standings") {
  live columns = [
    data_table.column("place", "Place"),
    data_table.column("name", "Pot", cell_class: "wrap"),
    data_table.column("ballots", "Ballots"),
    data_table.column("wins", "Wins"),
    data_table.column("expected", "Expected"),
    data_table.column("score", "Score"),
  ]
  var query = Query { page_size: max_pots }
  live table = data_table.table(
    placings,
    it => "{it.number}",
    @columns,
    @query,
    default_sort: "place",
    on.query: @query = value,
  )
  live widest = placings.map(it => it.score.units.abs()).max() else 0

  <data_table.Table
    table={@table}
    label={label}
    empty="No pots were entered."
    cards={false}
    class="standings"
  >
    view cell(placing, field) {
      match field {
        "place" => <Place placing={placing}/>
        "name" => <Entrant placing={placing}/>
        "score" => <Score score={placing.score} widest={@widest}/>
        else => "{@table.cell_text(placing, field)}"
      }
    }
  </data_table.Table>
}

view Place(placing: Placing) {
  <span class="place" class.winner={placing.is_winner}>
    if placing.is_tied { <small>"tied "</small> }
    "{placing.place}"
  </span>
}

view Entrant(placing: Placing) {
  <div class="entrant">
    <PotTitle number={placing.number} name={placing.name}/>
    if not placing.cooks.is_empty() { <div class="muted">"by {locale.list(placing.cooks)}"</div> }
    if placing.ballots == 0 {
      <div class="badge">"On no ballot"</div>
    } else {
      <small class="muted record">
        "Won {placing.wins} of {placing.ballots}, {placing.expected} expected"
      </small>
    }
  </div>
}

// The bar starts from a line in the middle, which is what luck alone would score. `widest` is in
// hundredths.
view Score(score: Wins, widest: Int) {
  <span class="score" class.ahead={score.units > 0}>
    <span class="axis">
      <span class="bar" style.width="{50 * score.units.abs() / max(1, widest)}%"></span>
    </span>
    <strong>{signed(score)}</strong>
  </span>
}

fn signed(score: Wins) -> Text {
  sign = if score.units > 0 { "+" } else if score.units < 0 { "−" } else { "" }
  "{sign}{Wins.units(score.units.abs())}"
}
