// Explains the scores, in general and for the taster's own ballot.
import ../../src/voting { Sheet, SheetPot }
import ./dish_views { PotTitle }

pub view HowScoringWorks() {
  <section class="stack">
    <h2>"How scoring works"</h2>
    <p>
      "If you try four pots, luck alone gives each a quarter of your vote. So your favorite gains three quarters of a win, and the other three lose a quarter each. Pots that you didn't try neither gain nor lose."
    </p>
    <p class="muted">
      "A pot's score is its wins minus those expected wins, and pots are ranked before any rounding. Nobody else is shown your favorite, and nobody sees the standings until voting closes."
    </p>
  </section>
}

pub view OwnBallot(sheet: Sheet) {
  live tried = sheet.pots.filter(pot => pot.is_tried)
  live only_noted = sheet.pots.filter(pot => {
    not pot.note.is_blank() and (sheet.favorite is none or not pot.is_tried)
  })

  <section class="stack own-ballot">
    <h2>"What your ballot did"</h2>
    if sheet.favorite is some(favorite) {
      <ul class="list">
        for pot in @tried {
          <li>
            <NotedPot pot={pot}/>
            if pot.number == favorite {
              <strong class="primary">"+{@tried.size - 1}/{@tried.size}"</strong>
            } else {
              <span class="muted">"−1/{@tried.size}"</span>
            }
          </li>
        }
      </ul>
    } else {
      <p class="muted">"You had no favorite when voting closed, so you didn't change any score."</p>
    }
    if sheet.prizes.any(prize => prize.pick is not none) {
      <h3>"Your picks"</h3>
      <ul class="list own-picks">
        for prize in sheet.prizes {
          for pot in @tried if pot.number == prize.pick {
            <li>
              <div>
                <PotTitle number={pot.number} name={pot.dish.name}/><small>{prize.name}</small>
              </div>
            </li>
          }
        }
      </ul>
    }
    if not @only_noted.is_empty() {
      <h3>
        if sheet.favorite is none { "Your notes" } else { "Your other notes" }
      </h3>
      <ul class="list">
        for pot in @only_noted { <li><NotedPot pot={pot}/></li> }
      </ul>
    }
  </section>
}

view NotedPot(pot: SheetPot) {
  <div>
    <PotTitle number={pot.number} name={pot.dish.name}/>
    if not pot.note.is_blank() { <small><q>{pot.note}</q></small> }
  </div>
}
