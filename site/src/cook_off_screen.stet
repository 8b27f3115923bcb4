// A cook-off, as its tasters see it.
import ../../src/cook_offs
import ../../src/turnout
import ../../src/voting
import ./ballot_sheet { BallotSheet }
import ./cook_off_layout { CookOffLayout }

view CookOffScreen(id: Text) at "/cook-offs/{id}" in CookOffLayout {
  live cook_off = await Server.cook_offs.overview(id)
  live sheet = await Server.voting.sheet(id)
  live so_far = await Server.turnout.so_far(id)

  <BallotSheet id={id} sheet={@sheet} turnout={@so_far} is_open={@cook_off.phase is :voting}/>
}
