// The heading that a cook-off's screens share.
import browser
import icons { Icon }
import router
import widgets/toasts
import ../../src/cook_offs { Overview }
import ../../src/state { Phase }
import ./layout { Shell }
import ./organizer_controls { OrganizerControls }

pub view CookOffLayout(id: Text, children: view()) at "/cook-offs/{id}" in Shell {
  live cook_off = await Server.cook_offs.overview(id)

  <title>{@cook_off.details.title}</title>
  <header>
    <hgroup>
      <h1>{@cook_off.details.title}</h1>
      <Byline cook_off={@cook_off}/>
    </hgroup>
    <div class="row">
      <InviteButton code={@cook_off.code}/>
      if @cook_off.is_organizer and @cook_off.phase is not :closed {
        <OrganizerControls cook_off={@cook_off}/>
      }
    </div>
  </header>
  if @cook_off.is_organizer { <OrganizerNav cook_off={@cook_off}/> }
  children()
}

view OrganizerNav(cook_off: Overview) {
  live section = Text(router.segments().get(2) else "")

  <nav class="sections" aria-label="Cook-off">
    <a href="/cook-offs/{cook_off.id}" aria-current={if @section == "" { "page" }}>
      if cook_off.phase is :closed { "Standings" } else { "Ballot" }
    </a>
    <a href="/cook-offs/{cook_off.id}/pots" aria-current={if @section == "pots" { "page" }}>
      "Pots"
    </a>
    <a href="/cook-offs/{cook_off.id}/prizes" aria-current={if @section == "prizes" { "page" }}>
      "Prizes"
    </a>
    <a href="/cook-offs/{cook_off.id}/tasters" aria-current={if @section == "tasters" { "page" }}>
      "Tasters"
    </a>
    <a href="/cook-offs/{cook_off.id}/screen">"Big screen"</a>
  </nav>
}

pub view Byline(cook_off: Overview) {
  <p class="muted">
    <PhaseBadge phase={cook_off.phase}/>
    " "
    if not cook_off.details.description.is_blank() { "{cook_off.details.description} · " }
    "Hosted by {cook_off.organizer} · {cook_off.taster_count.with_noun("taster", "tasters")}"
  </p>
}

view PhaseBadge(phase: Phase) {
  match phase {
    :setup => <span class="badge">"Setting up"</span>
    :voting => <span class="badge success">"Voting is open"</span>
    :closed => <span class="badge primary">"Results are in"</span>
  }
}

var origin = ""

// This is a task since a server that draws the page has no browser to ask.
task find_origin { @origin = browser.window.location.origin }

pub fn invitation_link(code: Str) -> Text { "{@origin}/join/{code}" }

view InviteButton(code: Text) {
  <button
    aria-label="Copy invitation link"
    data-tip="Copy invitation link"
    on.click={
      link = invitation_link(code)
      if await Clipboard.write(link) {
        toasts.show("Link copied. Anyone who has it can join.", kind: :success)
      } else {
        toasts.show("Send people this link: {link}", duration: 0s)
      }
    }
  >
    <Icon name={icons.link}/>
    "Invite"
    <code>{code}</code>
  </button>
}
