// The organizer's list of pots.
import calls
import icons { Icon }
import extra/data_table { Query }
import widgets/dialog
import ../../share/limits { max_pots }
import ../../src/pots { ListedPot }
import ../../src/prizes
import ../../src/tasters { ListedTaster }
import ./cook_off_layout { CookOffLayout }
import ./dish_views { DishLabels, PotTitle }
import ./pot_forms { EditPotDialog, NewPotDialog, tasters_named }
import ../../src/cook_offs

view PotsScreen(id: Text) at "/cook-offs/{id}/pots" in CookOffLayout {
  live cook_off = await Server.cook_offs.overview(id)
  live listed = await Server.pots.list(id)
  live roster = await Server.tasters.list(id)
  live listed_prizes = await Server.prizes.list(id)
  live may_edit = @cook_off.phase is not :closed
  live columns = [
    data_table.column("entry.dish.name", "Pot", cell_class: "wrap"),
    data_table.column("entry.dish.heat", "Labels", cell_class: "wrap"),
    data_table.column("cooks", "Cooks", cell_class: "wrap", has_data: false),
    data_table.actions_column("Actions", width: 104),
  ]
  var query = Query { page_size: max_pots }
  live table =
    data_table.table(@listed, pot => "{pot.number}", @columns, @query, on.query: @query = value)
  var is_adding = false
  var edited_number: Int? = none

  <header>
    <p class="muted">
      "Cooks can't vote for their own pots. Tasters learn who cooked what when voting closes."
    </p>
    if not @listed.is_empty() {
      <a class="button ghost" href="/cook-offs/{id}/signs">
        <Icon name={icons.printer}/>"Print signs"
      </a>
    }
    if @may_edit {
      <button on.click={@is_adding = true}><Icon name={icons.plus}/>"Add a pot"</button>
    }
  </header>
  <data_table.Table table={@table} label="Pots" empty="No pots yet. Add the first one.">
    view cell(pot, field) {
      match field {
        "entry.dish.name" => <PotTitle number={pot.number} name={pot.entry.dish.name}/>
        "entry.dish.heat" => <DishLabels dish={pot.entry.dish}/>
        "cooks" => <Cooks cooks={pot.entry.cooks} roster={@roster}/>
        else => if @may_edit {
          <PotButtons id={id} pot={pot} on.edit={@edited_number = pot.number}/>
        }
      }
    }
  </data_table.Table>
  if @is_adding {
    <NewPotDialog id={id} roster={@roster} prizes={@listed_prizes} on.close={@is_adding = false}/>
  }
  for pot in @listed if pot.number == @edited_number {
    <EditPotDialog id={id} pot={pot} roster={@roster} on.close={@edited_number = none}/>
  }
}

// Each warning means that someone might be able to vote for their own pot.
view Cooks(cooks: [Text], roster: [ListedTaster]) {
  <div class="cooks">
    if cooks.is_empty() { <span class="badge warning">"No cook named"</span> }
    for cook in cooks {
      if roster.first_where(it => it.email == cook) is some(taster) {
        if taster.progress is :removed {
          <div class="warning">"{cook} was removed"</div>
        } else if tasters_named(taster.name, roster).size > 1 {
          <div class="warning">"{taster.name} ({cook}) has a namesake"</div>
        } else {
          <div>{taster.name}</div>
        }
      } else {
        <div class="warning">"{cook} hasn't joined"</div>
      }
    }
  </div>
}

view PotButtons(id: Text, pot: ListedPot, on.edit) {
  live name = pot.entry.dish.name
  live decision = calls.deciding_on(pot)

  <span class="row">
    <button class="ghost icon" aria-label="Edit {@name}" on.click={on.edit()}>
      <Icon name={icons.pencil}/>
    </button>
    <button
      class="ghost icon"
      aria-label="Remove {@name}"
      on.click={
        if await dialog.confirm("Remove {@name}?", accept: "Remove pot", is_destructive: true) {
          await Server.pots.remove(id, @decision.seen)
        }
      }
    >
      <Icon name={icons.trash_2}/>
    </button>
  </span>
}
