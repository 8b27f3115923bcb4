// A sign to print for each pot. They leave out the cooks, so that the tasting is blind.
import icons { Icon }
import ../../src/cook_offs
import ../../src/voting
import ./cook_off_layout { invitation_link }
import ./dish_views { DishLabels, PotTitle, PrizeLabels }
import ./layout { Layout }

view SignsScreen(id: Text) at "/cook-offs/{id}/signs" in Layout {
  live cook_off = await Server.cook_offs.overview(id)
  live sheet = await Server.voting.sheet(id)

  // So that a page that was left open doesn't print a code that has been replaced.
  task live { await Server.follow_changes() }

  <title>"Signs for {@cook_off.details.title}"</title>
  <main class="flow narrow">
    <nav class="row">
      <a href="/cook-offs/{id}/pots">"Back to the pots"</a>
      <button class="primary end" on.click={Window.print()}>
        <Icon name={icons.printer}/>"Print"
      </button>
    </nav>
    for pot in @sheet.pots {
      <article class="sign">
        <h2><PotTitle number={pot.number} name={pot.dish.name}/></h2>
        if not pot.dish.ingredients.is_blank() { <p>{pot.dish.ingredients}</p> }
        <DishLabels dish={pot.dish}/>
        <PrizeLabels names={pot.prizes}/>
        <p class="muted">
          "Tried it? Tick it at " <strong>{invitation_link(@cook_off.code)}</strong>
        </p>
      </article>
    }
  </main>
}
