// A cook-off, as its tasters see it.
import ../../src/cook_offs
import ../../src/results
import ../../src/turnout
import ../../src/voting
import ./ballot_sheet { BallotSheet }
import ./cook_off_layout { CookOffLayout }
import ./loss_notice { LossNotice, LostPickNotice }
import ./standings { PrizeStandings, PrizeWinners, Standings, Winners }
import ./scoring_notes { HowScoringWorks, OwnBallot }

view CookOffScreen(id: Text) at "/cook-offs/{id}" in CookOffLayout {
  live cook_off = await Server.cook_offs.overview(id)
  live sheet = await Server.voting.sheet(id)
  live so_far = await Server.turnout.so_far(id)
  live standings = await Server.results.standings(id)

  for prize in @sheet.prizes { <LostPickNotice prize={prize}/> }
  if @standings is some(outcome) {
    if @sheet.notice is some(notice) {
      <p class="alert warning">
        <LossNotice notice={notice} has_prizes={not @sheet.prizes.is_empty()}/>
      </p>
    }
    <Winners outcome={outcome}/>
    if not outcome.prizes.is_empty() {
      <PrizeWinners prizes={outcome.prizes}/>
      <h2>"Overall"</h2>
    }
    <Standings placings={outcome.placings}/>
    for prize in outcome.prizes { <PrizeStandings prize={prize}/> }
    <div class="columns">
      <HowScoringWorks/>
      <OwnBallot sheet={@sheet}/>
    </div>
  } else {
    <BallotSheet id={id} sheet={@sheet} turnout={@so_far} is_open={@cook_off.phase is :voting}/>
    <HowScoringWorks/>
  }
}
