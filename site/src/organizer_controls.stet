// The organizer's buttons, at the top of a cook-off that hasn't closed.
import editing { Draft }
import icons { Icon }
import locale
import router
import widgets/dialog
import ../../src/cook_offs { Overview }
import ../../src/organizing
import ../../src/turnout { Turnout }
import ./layout { Field }

pub view OrganizerControls(cook_off: Overview) {
  var is_editing = false

  fn close_voting() {
    so_far = await Server.turnout.so_far(cook_off.id)
    question = "Close voting with {so_far.ballots.with_noun("ballot", "ballots")} in?"
    if await dialog.confirm(question, closing_warning(so_far), accept: "Close and reveal") {
      await Server.organizing.close_voting(cook_off.id)
    }
  }

  <button
    class="icon"
    aria-label="Edit cook-off"
    data-tip="Edit cook-off"
    on.click={@is_editing = true}
  >
    <Icon name={icons.pencil}/>
  </button>
  if cook_off.phase is :setup {
    <button class="primary" on.click={await Server.organizing.open_voting(cook_off.id)}>
      "Open voting"
    </button>
  } else {
    <button class="primary" on.click={await close_voting()}>"Close voting"</button>
  }
  if @is_editing {
    <DetailsDialog cook_off={cook_off} on.close={@is_editing = false}/>
  }
}

fn closing_warning(so_far: Turnout) -> Text {
  var warning = ""
  if so_far.undecided > 0 {
    who = so_far.undecided.with_noun("taster has", "tasters have")
    warning.add("{who} ticked pots without picking a favorite, and won't be counted. ")
  }

  unpicked = so_far.prizes.filter(prize => prize.picks == 0).map(prize => "“{prize.name}”")
  if not unpicked.is_empty() {
    verb = if unpicked.size == 1 { "has" } else { "have" }
    warning.add("{locale.list(unpicked)} {verb} no picks, and will have no winner. ")
  }

  "{warning}Everyone will see the standings, and voting can't be opened again."
}

view DetailsDialog(cook_off: Overview, on.close) {
  var draft = Draft.of(cook_off.details)

  fn ask_to_delete() {
    question = "Delete {cook_off.details.title} and its pots?"
    if await dialog.confirm(question, accept: "Delete cook-off", is_destructive: true) {
      delete(cook_off.id)
    }
  }

  <dialog.Dialog aria-label="Details" on.close={on.close()}>
    <form
      edits={edit @draft}
      key={cook_off.id}
      on.submit={
        await Server.organizing.describe(cook_off.id, form)
        on.close()
      }
    >
      <h2>"Details"</h2>
      <Field label="Name" value={edit @draft.title} required/>
      <Field label="When and where" value={edit @draft.description}/>
      <footer>
        if cook_off.phase is :setup {
          <button type="button" class="ghost danger" on.click={await ask_to_delete()}>
            "Delete"
          </button>
        }
        <button type="button" on.click={on.close()}>"Cancel"</button>
        <button class="primary">"Save"</button>
      </footer>
    </form>
  </dialog.Dialog>
}

// This is outside the views, since they go as soon as the cook-off does.
action delete(id: Text) {
  skip if running

  await Server.organizing.delete(id)
  router.replace("/")
}
