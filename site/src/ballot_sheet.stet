// The pots to tick and choose from. Each tap is saved at once.
import icons { Icon }
import locale
import widgets/dialog
import ../../share/limits { min_pots }
import ../../src/turnout { Turnout }
import ../../src/voting { Sheet, SheetPot }
import ./dish_views { DishLabels, PotTitle, PrizeLabels }
import ./loss_notice { LossNotice }
import ./prize_picks { PickCounts, PicksDialog }
import ./tasting_note { TastingNote }
import ./traffic_views { TrafficBar, TryNext }

pub view BallotSheet(id: Text, sheet: Sheet, turnout: Turnout, is_open: Bool) {
  var is_picking = false

  if sheet.pots.is_empty() {
    <p class="empty">"The organizer hasn't listed any pots yet."</p>
  } else if not is_open {
    <p class="alert">"Here's the lineup. You can start ticking when the organizer opens voting."</p>
  } else {
    <TryNext sheet={sheet} turnout={turnout}/>
    if not turnout.prizes.is_empty() { <PickCounts turnout={turnout} shows_ballots={true}/> }
  }
  <ul class="tiles">
    for pot in sheet.pots {
      <PotTile
        id={id}
        pot={pot}
        is_favorite={sheet.favorite == pot.number}
        turnout={turnout}
        is_open={is_open}
      />
    }
  </ul>
  if is_open {
    <BallotStatus id={id} sheet={sheet} on.pick={@is_picking = true}/>
  }
  if @is_picking {
    <PicksDialog id={id} sheet={sheet} turnout={turnout} on.close={@is_picking = false}/>
  }
}

view PotTile(id: Text, pot: SheetPot, is_favorite: Bool, turnout: Turnout, is_open: Bool) {
  <li
    id="pot-{pot.number}"
    class="card pot"
    class.tried={pot.is_tried}
    class.favorite={is_favorite}
  >
    <h2><PotTitle number={pot.number} name={pot.dish.name}/></h2>
    if not pot.dish.ingredients.is_blank() { <p class="muted">{pot.dish.ingredients}</p> }
    <DishLabels dish={pot.dish}/>
    <PrizeLabels names={pot.prizes}/>
    <div class="foot">
      if is_open and not pot.is_own {
        <TastingNote id={id} pot={pot}/>
      } else if not pot.note.is_blank() {
        // They wrote it before they were named as its cook.
        <p><q>{pot.note}</q></p>
      }
      if is_open and turnout.pots.first_where(it => it.number == pot.number) is some(traffic) {
        <TrafficBar pot={traffic} turnout={turnout}/>
      }
      if pot.is_own {
        <p class="own"><Icon name={icons.chef_hat}/>"Your pot, so it's not on your ballot"</p>
      } else if is_open {
        <Choices id={id} pot={pot} is_favorite={is_favorite}/>
      }
    </div>
  </li>
}

view Choices(id: Text, pot: SheetPot, is_favorite: Bool) {
  // A tick shows while it's being saved, and goes back if it's refused.
  live saving = Server.voting.set_tried.pending.last_where(
    call => call.args.id == id and call.args.pot == pot.number
  )
  live is_tried = @saving?.args.is_tried else pot.is_tried

  <div class="choices">
    <label>
      <input
        type="checkbox"
        aria-label="Tried {pot.dish.name}"
        checked={@is_tried}
        on.change={Server.voting.set_tried(id, pot.number, checked)}
      />
      "Tried"
    </label>
    <button
      aria-label="Favorite {pot.dish.name}"
      aria-pressed={is_favorite}
      disabled={not @is_tried}
      on.click={await Server.voting.pick_favorite(id, pot.number)}
    >
      <Icon name={icons.star}/>
      "Favorite"
    </button>
  </div>
}

// This goes only by what the server has saved, so it never says that a ballot is in too soon.
view BallotStatus(id: Text, sheet: Sheet, on.pick) {
  live tried = sheet.pots.count(pot => pot.is_tried)
  live picked = sheet.prizes.count(prize => prize.pick is not none)
  live lost = sheet.prizes.count(prize => prize.taken_out is not none)

  fn withdraw() {
    if not sheet.prizes.is_empty() and not await agrees_to_lose_picks(id) { return }
    await Server.voting.withdraw(id)
  }

  <div class="ballot-status" class.cast={sheet.favorite is not none} role="status">
    if sheet.pots.first_where(pot => pot.number == sheet.favorite) is some(favorite) {
      <Icon name={icons.circle_check}/>
      <p>
        <strong>"Your ballot is in. "</strong>
        "{favorite.dish.name} is the best of the {@tried} you've tried."
      </p>
      <button class="small" on.click={await withdraw()}>"Withdraw"</button>
    } else {
      <Icon name={icons.utensils}/>
      <p>
        if sheet.notice is some(notice) {
          <strong>"Please vote again. "</strong>
          <LossNotice notice={notice} has_prizes={not sheet.prizes.is_empty()}/>
          " "
        } else {
          <strong>"You haven't voted yet. "</strong>
        }
        if @tried >= min_pots {
          "Pick your favorite of the {@tried} you've tried."
        } else if @tried == 0 {
          "Tick at least two pots, then pick your favorite."
        } else {
          "Tick one more pot, then pick your favorite."
        }
      </p>
    }
    if not sheet.prizes.is_empty() {
      <div class="picked">
        <button on.click={on.pick()}>"Prize picks"</button>
        <p>
          // The reasons are above the ballot and with the picks, since five wouldn't fit here.
          if @lost > 0 {
            <strong class="warning">"{@lost.with_noun("pick was", "picks were")} cleared. "</strong>
            "Picked for {@picked} of {sheet.prizes.size}."
          } else {
            "You've picked for {@picked} of {sheet.prizes.size.with_noun("prize", "prizes")}."
          }
        </p>
      </div>
    }
  </div>
}

// This reads the sheet again, since a pick that was made on another device may not have shown yet.
fn agrees_to_lose_picks(id: Text) -> Bool {
  latest = await Server.voting.sheet(id)
  at_stake = latest.prizes.filter(prize => prize.pick is not none).map(prize => "“{prize.name}”")
  if at_stake.is_empty() { return true }
  noun = if at_stake.size == 1 { "pick" } else { "picks" }
  await dialog.confirm(
    "Withdraw your ballot?",
    "You'll lose your {noun} for {locale.list(at_stake)} too. Picks don't come back when you vote again.",
    accept: "Withdraw ballot",
    is_destructive: true,
  )
}
