// Which pots need more visitors.
import icons { Icon }
import ../../src/turnout { Traffic, Turnout }
import ../../src/voting { Sheet }
import ./dish_views { PotTitle }

const most_suggestions = 3

// The bar is full for the busiest pot.
pub view TrafficBar(pot: Traffic, turnout: Turnout) {
  live busiest = turnout.pots.map(it => it.visitors).max() else 0

  <div class="traffic" class.quiet={pot.needs_visitors}>
    <div>{pot.visitors.with_noun("visitor", "visitors")}</div>
    if pot.needs_visitors { <div class="warning">"Needs visitors"</div> }
    <div class="track"><div style.width="{100 * pot.visitors / max(1, @busiest)}%"></div></div>
  </div>
}

// Points a taster to the quietest pots that they could still add to their ballot.
pub view TryNext(sheet: Sheet, turnout: Turnout) {
  live untried =
    sheet.pots.filter(pot => not pot.is_own and not pot.is_tried).map(pot => pot.number)
  live quiet = turnout.pots
    .filter(pot => pot.needs_visitors and @untried.has(pot.number))
    .sorted_by(pot => pot.visitors)

  <div class="try-next">
    <Icon name={icons.footprints}/>
    if @untried.is_empty() {
      "You've tried all that you can."
    } else if @quiet.is_empty() {
      "Try any pots you like, and skip the rest."
    } else {
      <strong>"Try next"</strong>
    }
    for pot in @quiet[..min(@quiet.size, most_suggestions)] {
      <button aria-label="Go to {pot.name}" on.click={Window.scroll_to("pot-{pot.number}")}>
        <PotTitle number={pot.number} name={pot.name}/>
      </button>
    }
  </div>
}
