// Where an invitation link leads.
import icons { Icon }
import router
import ../../src/cook_offs
import ./layout { Shell }

view JoinScreen(code: Text) at "/join/{code}" in Shell {
  live invitation = await Server.cook_offs.invitation(code)

  <title>"Join {@invitation.details.title}"</title>
  <div class="hero">
    <span class="emblem"><Icon name={icons.cooking_pot}/></span>
    <p class="muted">"{@invitation.organizer} has invited you to"</p>
    <h1>{@invitation.details.title}</h1>
    <p>{@invitation.details.description}</p>
    <button
      class="primary"
      on.click={
        id = await Server.cook_offs.join(code)
        router.replace("/cook-offs/{id}")
      }
    >
      "Join as a taster"
    </button>
  </div>
}
