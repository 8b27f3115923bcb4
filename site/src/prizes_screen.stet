// The organizer's list of extra prizes, and the pots that are entered in each.
import calls { Seen }
import editing { Draft }
import icons { Icon }
import widgets/dialog
import ../../share/limits { max_prizes, min_pots }
import ../../src/cook_offs
import ../../src/lineup { PotNumber }
import ../../src/prizes { ListedPrize }
import ../../src/state { Phase }
import ../../src/turnout { Traffic }
import ./cook_off_layout { CookOffLayout }
import ./dish_views { PotTitle }
import ./layout { Field }

view PrizesScreen(id: Text) at "/cook-offs/{id}/prizes" in CookOffLayout {
  live cook_off = await Server.cook_offs.overview(id)
  live listed = await Server.prizes.list(id)
  live so_far = await Server.turnout.so_far(id)

  <p class="muted">
    match @cook_off.phase {
      :setup => "Give up to {max_prizes} extra prizes from the same ballot. Each needs at least two pots."
      :voting => "The list of prizes is fixed. A pot can be entered until someone ticks it, and taken out until voting closes."
      :closed => "Voting has closed, so the prizes can't be changed."
    }
  </p>
  if @cook_off.phase is :setup {
    <form
      class="row"
      on.submit={
        await Server.prizes.add(id, form)
        form.reset()
      }
    >
      <div><input name="name" aria-label="New prize" placeholder="Such as Hottest" required/></div>
      <button><Icon name={icons.plus}/>"Add prize"</button>
    </form>
  }
  if @listed.is_empty() { <p class="empty">"This cook-off has no extra prizes."</p> }
  for prize in @listed {
    <PrizeEntries id={id} prize={prize} pots={@so_far.pots} phase={@cook_off.phase}/>
  }
}

view PrizeEntries(id: Text, prize: ListedPrize, pots: [Traffic], phase: Phase) {
  live left_out =
    pots.map(pot => PotNumber(pot.number)).filter(number => not prize.pots.has(number))

  <section class="stack prize">
    <header class="row">
      <h2>{prize.name}</h2>
      <span class="muted">"{prize.pots.size.with_noun("pot", "pots")} entered"</span>
      if phase is not :setup and prize.pots.size < min_pots {
        <span class="badge warning">
          if phase is :voting { "Too few pots to pick from" } else { "Too few pots for a winner" }
        </span>
      }
      <span class="row end">
        if phase is not :closed {
          <button
            class="small"
            aria-label="Enter all pots in {prize.name}"
            disabled={@left_out.is_empty()}
            on.click={await Server.prizes.set_entered(id, prize.number, @left_out, true)}
          >
            "Enter all"
          </button>
        }
        if phase is :setup { <PrizeButtons id={id} prize={prize}/> }
      </span>
    </header>
    <div class="entries">
      for pot in pots {
        is_too_late = pot.visitors > 0 and not prize.pots.has(pot.number)
        <EntryBox id={id} prize={prize} pot={pot} is_fixed={phase is :closed or is_too_late}/>
      }
    </div>
  </section>
}

view EntryBox(id: Text, prize: ListedPrize, pot: Traffic, is_fixed: Bool) {
  // A change shows while it's being saved, and goes back if it's refused.
  live saving = Server.prizes.set_entered.pending.last_where(call => {
    call.args.id == id
      and call.args.number == prize.number
      and call.args.pots.has(PotNumber(pot.number))
  })

  fn change(is_entered: Bool) {
    if is_entered or pot.visitors == 0 {
      Server.prizes.set_entered(id, prize.number, [pot.number], is_entered)
      return
    }

    // allow(unchecked-edit): the question is made from this same value, so it shows any change.
    seen = Seen.of(prize)
    question = "Take pot {pot.number}, {pot.name}, out of “{prize.name}”?"
    if await dialog.confirm(
      question,
      taking_out_warning(prize),
      accept: "Take it out",
      is_destructive: true,
    ) {
      await Server.prizes.take_out(id, seen, pot.number)
    }
  }

  <label>
    <input
      type="checkbox"
      aria-label="Enter {pot.name} in {prize.name}"
      checked={@saving?.args.is_entered else prize.pots.has(pot.number)}
      disabled={is_fixed}
      on.change={await change(checked)}
    />
    <PotTitle number={pot.number} name={pot.name}/>
  </label>
}

fn taking_out_warning(prize: ListedPrize) -> Text {
  warning = "It can't be entered again while anyone has it ticked. Everyone who has ticked it will lose any pick for this prize, and be told why."
  if prize.pots.size > min_pots { return warning }
  "{warning} The prize will have fewer than two pots, so nobody can pick for it, and it will have no winner unless you enter more."
}

view PrizeButtons(id: Text, prize: ListedPrize) {
  live decision = calls.deciding_on(prize)
  var is_renaming = false

  fn delete() {
    if await dialog.confirm("Delete {prize.name}?", accept: "Delete prize", is_destructive: true) {
      await Server.prizes.delete(id, @decision.seen)
    }
  }

  <button class="ghost icon" aria-label="Rename {prize.name}" on.click={@is_renaming = true}>
    <Icon name={icons.pencil}/>
  </button>
  <button class="ghost icon" aria-label="Delete {prize.name}" on.click={await delete()}>
    <Icon name={icons.trash_2}/>
  </button>
  if @is_renaming {
    <RenameDialog id={id} prize={prize} on.close={@is_renaming = false}/>
  }
}

view RenameDialog(id: Text, prize: ListedPrize, on.close) {
  var draft = Draft.of(prize.name)

  <dialog.Dialog aria-label="Rename prize" on.close={on.close()}>
    <form
      edits={edit @draft}
      key={prize.number}
      on.submit={
        await Server.prizes.rename(id, prize.number, form)
        on.close()
      }
    >
      <h2>"Rename prize"</h2>
      <Field label="Name" value={edit @draft} required autofocus/>
      <footer>
        <button type="button" on.click={on.close()}>"Cancel"</button>
        <button class="primary">"Save"</button>
      </footer>
    </form>
  </dialog.Dialog>
}
