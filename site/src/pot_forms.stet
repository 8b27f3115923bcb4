// The forms that add a pot and edit one.
import editing { Draft }
import text_search
import unicode
import widgets/combobox { MultiSelect, Option }
import widgets/dialog
import ../../share/dishes { Diet, Dish, Heat }
import ../../src/pots { Entry, ListedPot }
import ../../src/prizes { ListedPrize }
import ../../src/tasters { ListedTaster }
import ./layout { Field }

pub view NewPotDialog(id: Text, roster: [ListedTaster], prizes: [ListedPrize], on.close) {
  var draft = Draft<Entry>.blank()

  <dialog.AlertDialog aria-label="New pot" on.close={on.close()}>
    <form
      edits={edit @draft}
      key={id}
      on.submit={
        await Server.pots.add(id, form)
        on.close()
      }
    >
      <h2>"New pot"</h2>
      <DishFields dish={edit @draft.dish}/>
      <CooksField entry={edit @draft} roster={roster}/>
      if not prizes.is_empty() { <PrizesField prizes={prizes}/> }
      <Buttons on.close={on.close()}/>
    </form>
  </dialog.AlertDialog>
}

pub view EditPotDialog(id: Text, pot: ListedPot, roster: [ListedTaster], on.close) {
  var draft = Draft.of(pot.entry)

  <dialog.AlertDialog aria-label="Pot {pot.number}" on.close={on.close()}>
    <form
      edits={edit @draft}
      key={pot.number}
      on.submit={
        await Server.pots.change(id, pot.number, form)
        on.close()
      }
    >
      <h2>"Pot {pot.number}"</h2>
      <DishFields dish={edit @draft.dish}/>
      <CooksField entry={edit @draft} roster={roster}/>
      <small class="muted">
        "If you add a cook who has ticked this pot, they'll have to vote again."
      </small>
      <Buttons on.close={on.close()}/>
    </form>
  </dialog.AlertDialog>
}

view DishFields(edit dish: Draft<Dish>) {
  <Field label="Name" value={edit @dish.name} required autofocus/>
  <Field label="What's in it" value={edit @dish.ingredients}/>
  <label>
    "Heat"
    <select value={edit @dish.heat}>
      for heat in Heat.all { <option value={heat.name}>{heat.label}</option> }
    </select>
  </label>
  <fieldset>
    <legend>"Labels"</legend>
    <div class="diets">
      for diet in Diet.all {
        <label>
          <input type="checkbox" value={diet.name} checked={edit @dish.diets}/>{diet.label}
        </label>
      }
    </div>
  </fieldset>
}

view PrizesField(prizes: [ListedPrize]) {
  <fieldset>
    <legend>"Enter it in"</legend>
    for prize in prizes {
      <label class="prize">
        <input type="checkbox" name="prizes" value="{prize.number}"/>{prize.name}
      </label>
    }
  </fieldset>
}

view CooksField(edit entry: Draft<Entry>, roster: [ListedTaster]) {
  var search = ""
  live chosen = (@entry.cooks.value() else []).map(cook => option_for(cook, roster))
  live options = suggestions(@search.trim(), @chosen, roster)

  <div class="cooks-field">
    <label for="cooks">"Cooks"</label>
    <MultiSelect
      id="cooks"
      allows_custom={true}
      chosen={@chosen}
      options={@options}
      no_options=""
      on.search={@search = value}
      on.change={@entry.cooks.set(value.map(cook => address_for(cook.value, roster)))}
    >
      view row(option) {
        if option.label == option.value {
          "“{option.value}”"
        } else {
          "{option.label} ({option.value})"
        }
      }
    </MultiSelect>
    <small class="muted">
      "Pick a taster, or type the email address of someone who hasn't joined yet."
    </small>
  </div>
}

// Enter selects the first of these, so that has to be just what was typed, and not a taster whose
// name or address contains it. The list leaves out whoever is chosen already.
fn suggestions(typed: Str, chosen: [Option], roster: [ListedTaster]) -> List<Option> {
  matches = roster
    .filter(
      it => it.progress is not :removed and text_search.contains("{it.name} {it.email}", typed)
    )
    .map(it => Option { value: it.email, label: it.name })
  if typed.is_empty() { return matches }
  exact = option_for(address_for(typed, roster), roster)
  if chosen.has(exact) { [] } else { [exact] + matches.filter(it => it != exact) }
}

fn option_for(cook: Str, roster: [ListedTaster]) -> Option {
  Option { value: cook, label: roster.first_where(it => it.email == cook)?.name else cook }
}

// A name that's typed in full counts as selecting that taster, unless two have it.
fn address_for(typed: Str, roster: [ListedTaster]) -> Text {
  if tasters_named(typed, roster) is [only] and not typed.has('@') { only.email } else { typed }
}

// This leaves out those who were removed, such as someone's second account.
pub fn tasters_named(name: Str, roster: [ListedTaster]) -> List<ListedTaster> {
  wanted = unicode.name_key(name)
  roster.filter(it => it.progress is not :removed and unicode.name_key(it.name) == wanted)
}

view Buttons(on.close) {
  <footer>
    <button type="button" on.click={on.close()}>"Cancel"</button>
    <button class="primary">"Save pot"</button>
  </footer>
}
