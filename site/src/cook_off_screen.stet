// A cook-off, as its tasters see it.
import ./ballot_sheet { BallotSheet }
import ./cook_off_layout { CookOffLayout }
import ../../src/cook_offs
import ../../src/voting

view CookOffScreen(id: Text) at "/cook-offs/{id}" in CookOffLayout {
  live cook_off = await Server.cook_offs.overview(id)
  live sheet = await Server.voting.sheet(id)

  <BallotSheet id={id} sheet={@sheet} is_open={@cook_off.phase is :voting}/>
}
