// For a TV in the room. It shows nothing that's private to whoever opened it.
import icons { Icon }
import ../../src/cook_offs
import ../../src/results
import ../../src/turnout { Turnout }
import ./cook_off_layout { Byline, invitation_link }
import ./dish_views { PotTitle }
import ./prize_picks { PickCounts }
import ./room_layout { RoomLayout }
import ./standings { PrizeWinners, Standings, Winners }
import ./traffic_views { TrafficBar }

view BigScreen(id: Text) at "/cook-offs/{id}/screen" in RoomLayout {
  live cook_off = await Server.cook_offs.overview(id)
  live so_far = await Server.turnout.so_far(id)
  live standings = await Server.results.standings(id)
  live has_prizes = not @so_far.prizes.is_empty()

  task live { await Server.follow_changes() }

  <title>{@cook_off.details.title}</title>
  <main class="dark" class.tasting={@standings is none} class.prized={@has_prizes}>
    <header>
      <hgroup>
        <h1><a href="/cook-offs/{id}">{@cook_off.details.title}</a></h1>
        <Byline cook_off={@cook_off}/>
      </hgroup>
      <p class="count">
        <strong>"{@so_far.ballots}"</strong> if @so_far.ballots == 1 {
          " ballot in"
        } else {
          " ballots in"
        }
      </p>
    </header>
    if @standings is some(outcome) {
      <div class="outcome">
        <div class="podium">
          <Winners outcome={outcome} is_brief={true}/>
          if @has_prizes { <PrizeWinners prizes={outcome.prizes} is_brief={true}/> }
        </div>
        <Standings placings={outcome.placings}/>
      </div>
    } else {
      <p class="invitation">
        <Icon name={icons.smartphone}/>"Vote at " <strong>{invitation_link(@cook_off.code)}</strong>
      </p>
      <QuietestFirst turnout={@so_far}/>

      // Above the pots, these would look like the headings of their columns.
      if @has_prizes {
        <section class="picks">
          <h2>"Prize picks so far"</h2>
          <PickCounts turnout={@so_far}/>
        </section>
      }
    }
  </main>
}

// On a TV, the pots gain a column when they outgrow a square, so that their rows stay tall enough
// to read. That stops at five columns, which leaves each pot's name some width.
table grid_for(pot_count: Int) -> Literal {
  0..=9   => "three-across"  // 3 by 3
  10..=16 => "four-across"   // 4 by 4
  else    => "five-across"
}

view QuietestFirst(turnout: Turnout) {
  <ul class="tiles {grid_for(turnout.pots.size)}">
    for pot in turnout.pots.sorted_by(it => it.visitors) {
      <li class="card" class.quiet={pot.needs_visitors}>
        <PotTitle number={pot.number} name={pot.name}/>
        <TrafficBar pot={pot} turnout={turnout}/>
      </li>
    }
  </ul>
}
