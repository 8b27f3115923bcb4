// The first screen has the user's cook-offs, and the ways to get another.
import icons { Icon }
import widgets/dialog
import ../../src/cook_offs { Overview }
import ./layout { Field, Shell }

view Home() at "/" in Shell {
  live mine = await Server.cook_offs.mine()
  var is_hosting = false

  <header>
    <h1>"Your cook-offs"</h1>
    <button on.click={@is_hosting = true}><Icon name={icons.plus}/>"Host a cook-off"</button>
  </header>
  if @mine.is_empty() {
    <p class="empty">"No cook-offs yet. Join one with its code, or host your own."</p>
  }
  <ul class="tiles cook-offs">
    for cook_off in @mine { <CookOffTile cook_off={cook_off}/> }
  </ul>
  if @is_hosting { <HostDialog on.close={@is_hosting = false}/> }
}

view CookOffTile(cook_off: Overview) {
  <li class="card stack">
    <h2>{cook_off.details.title}</h2>
    <p class="muted">{cook_off.details.description}</p>
  </li>
}

view HostDialog(on.close) {
  <dialog.Dialog aria-label="Host a cook-off" on.close={on.close()}>
    <form
      on.submit={
        _ = await Server.cook_offs.host(form)
        on.close()
      }
    >
      <h2>"Host a cook-off"</h2>
      <Field label="Name" name="title" placeholder="The Great Office Chili-Off" required autofocus/>
      <Field
        label="When and where"
        name="description"
        placeholder="Friday at noon, in the kitchen"
      />
      <footer>
        <button type="button" on.click={on.close()}>"Cancel"</button>
        <button class="primary">"Create cook-off"</button>
      </footer>
    </form>
  </dialog.Dialog>
}
