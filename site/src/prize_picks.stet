// The one place where a taster picks for the extra prizes. Each choice is saved at once.
import widgets/dialog
import ../../share/limits { min_pots }
import ../../src/lineup { PotNumber }
import ../../src/turnout { Turnout }
import ../../src/voting { Sheet, SheetPrize }
import ./loss_notice { LostPickNotice }

pub view PicksDialog(id: Text, sheet: Sheet, turnout: Turnout, on.close) {
  <dialog.Dialog aria-label="Prize picks" on.close={on.close()}>
    <div class="stack">
      <h2>"Prize picks"</h2>
      <p class="muted">
        "These are optional, and needn't be your favorite. Each is saved at once."
      </p>
      for prize in sheet.prizes {
        <div class="prize-pick">
          <div class="about">
            <strong>{prize.name}</strong>
            for count in turnout.prizes if count.number == prize.number {
              <small class="muted">"{count.picks.with_noun("pick", "picks")} in"</small>
            }
          </div>
          <LostPickNotice prize={prize}/>
          if prize.choices.is_empty() {
            <p class="muted">{why_no_choices(prize, sheet)}</p>
          } else {
            <PickField id={id} prize={prize} sheet={sheet}/>
          }
        </div>
      }
      <button class="primary" on.click={on.close()}>"Done"</button>
    </div>
  </dialog.Dialog>
}

view PickField(id: Text, prize: SheetPrize, sheet: Sheet) {
  // A pick shows while it's being saved, and goes back if it's refused.
  live saving = Server.voting.set_pick.pending.last_where(
    call => call.args.id == id and call.args.prize == prize.number
  )
  live pick: PotNumber? = if @saving is some(call) {
    call.args.pot
  } else {
    prize.pick.map(pot => PotNumber(pot))
  }

  <select
    aria-label="Your pick for {prize.name}"
    value={@pick}
    on.change={Server.voting.set_pick(id, prize.number, value)}
  >
    <option value="">"No pick"</option>
    for pot in sheet.pots if prize.choices.has(pot.number) {
      <option value="{pot.number}">"{pot.number} · {pot.dish.name}"</option>
    }
  </select>
}

fn why_no_choices(prize: SheetPrize, sheet: Sheet) -> Text {
  within_reach = sheet.pots.filter(pot => pot.prizes.has(prize.name) and not pot.is_own)
  tried = within_reach.count(pot => pot.is_tried)
  if within_reach.size < min_pots { return "It has fewer than two pots that you can tick." }
  if tried >= min_pots { return "Pick your favorite first." }
  so_far = if tried == 0 { "none" } else { "only one" }
  needs = if sheet.favorite is none { "two, and a favorite" } else { "two" }
  "You've tried {so_far} of its pots. A pick needs {needs}."
}

// How many picks each prize has, and never which pots they're for.
pub view PickCounts(turnout: Turnout, shows_ballots: Bool = false) {
  <ul class="pick-counts" aria-label="Picks so far">
    if shows_ballots {
      <li>
        <span>"Overall"</span>" " <strong>{turnout.ballots.with_noun("ballot", "ballots")}</strong>
      </li>
    }
    for prize in turnout.prizes {
      <li>
        <span>{prize.name}</span>" " <strong>{prize.picks.with_noun("pick", "picks")}</strong>
      </li>
    }
  </ul>
}
