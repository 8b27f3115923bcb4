// A private note, for remembering the second pot by the time of the ninth.
import editing { Draft }
import icons { Icon }
import ../../src/voting { SheetPot }

pub view TastingNote(id: Text, pot: SheetPot) {
  var is_editing = false

  if @is_editing {
    <NoteForm id={id} pot={pot} on.close={@is_editing = false}/>
  } else {
    <button class="plain note" on.click={@is_editing = true}>
      <Icon name={icons.notebook_pen}/>
      if pot.note.is_blank() { "Add a private note" } else { <q>{pot.note}</q> }
    </button>
  }
}

view NoteForm(id: Text, pot: SheetPot, on.close) {
  var draft = Draft.of(pot.note)

  <form
    class="row"
    edits={edit @draft}
    key={pot.number}
    on.submit={
      await Server.voting.write_note(id, pot.number, form)
      on.close()
    }
  >
    <div><input aria-label="Your note on {pot.dish.name}" value={edit @draft} autofocus/></div>
    <button>"Save"</button>
  </form>
}
