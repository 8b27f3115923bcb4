// The first screen has the user's cook-offs, and the ways to get another.
import icons { Icon }
import router
import widgets/dialog
import ../../src/cook_offs { Overview }
import ./cook_off_layout { Byline }
import ./layout { Field, Shell }

view Home() at "/" in Shell {
  live mine = await Server.cook_offs.mine()
  var is_hosting = false

  <header>
    <h1>"Your cook-offs"</h1>
    <button on.click={@is_hosting = true}><Icon name={icons.plus}/>"Host a cook-off"</button>
  </header>
  <JoinForm/>
  if @mine.is_empty() {
    <p class="empty">"No cook-offs yet. Join one with its code, or host your own."</p>
  }
  <ul class="tiles cook-offs">
    for cook_off in @mine { <CookOffTile cook_off={cook_off}/> }
  </ul>
  if @is_hosting { <HostDialog on.close={@is_hosting = false}/> }
}

view JoinForm() {
  <form
    class="card join"
    on.submit={
      id = await Server.cook_offs.join(form)
      form.reset()
      router.push("/cook-offs/{id}")
    }
  >
    <h2>"Here to taste?"</h2>
    <div class="row">
      <div>
        <input
          name="code"
          aria-label="Cook-off code"
          placeholder="Cook-off code"
          autocomplete="off"
          autocapitalize="characters"
          required
        />
      </div>
      <button class="primary">"Join"</button>
    </div>
  </form>
}

view CookOffTile(cook_off: Overview) {
  <li>
    <a class="card stack" href="/cook-offs/{cook_off.id}">
      <h2>{cook_off.details.title}</h2>
      <Byline cook_off={cook_off}/>
    </a>
  </li>
}

view HostDialog(on.close) {
  <dialog.Dialog aria-label="Host a cook-off" on.close={on.close()}>
    <form
      on.submit={
        id = await Server.cook_offs.host(form)
        router.push("/cook-offs/{id}/pots")
      }
    >
      <h2>"Host a cook-off"</h2>
      <Field label="Name" name="title" placeholder="The Great Office Chili-Off" required autofocus/>
      <Field
        label="When and where"
        name="description"
        placeholder="Friday at noon, in the kitchen"
      />
      <footer>
        <button type="button" on.click={on.close()}>"Cancel"</button>
        <button class="primary">"Create cook-off"</button>
      </footer>
    </form>
  </dialog.Dialog>
}
