// test/old_store has the data folder that commit d3e5860 saved in a scene. It's `with_one_cook()`,
// and Di, at di+chili@example.com, has joined and is the cook of pot 4. Bo ticked 2 and 3, and
// picked 3. Cy ticked 1, 2 and 3, picked 1, and was then named as the cook of pot 2. Ed voted, and
// was removed. Bo also hosts Pie Day.
import test_tabs { css }
import server/scenarios
import ./account { signed_in }
import ./cast { Event, card_of }
import ./cook_offs
import ./main { play_from }
import ./voting

with scenarios

const first_part: [u8] = embed "../test/old_store/state.0"
const second_part: [u8] = embed "../test/old_store/state.1"
const end: [u8] = embed "../test/old_store/state.end"
const repeats: [u8] = embed "../test/old_store/state.repeats"

fn play_upgraded(scene: fn(Event)) {
  files: [(Str, [u8])] = [
    ("data/state.0", first_part),
    ("data/state.1", second_part),
    ("data/state.end", end),
    ("data/state.repeats", repeats),
  ]

  play_from(files, () => {
    ann = signed_in("ann")
    chili = copy ann.send(Server.cook_offs.mine())[0]
    scene(Event { id: chili.id, code: chili.code, ann, bo: signed_in("bo"), cy: signed_in("cy") })
  })
}

test "cards that were saved before there were notices are kept" with test_tabs {
  play_upgraded(event => {
    Event { id, bo, cy, .. } = event
    expect card_of(bo, id) == ([2, 3], some(3)) and card_of(cy, id) == ([1, 3], none)
    expect bo.send(Server.voting.sheet(id)).notice is none
    expect cy.open_tab("/cook-offs/{id}").texts(css(".loss"))
      == ["You were named as a cook of a pot, so you lost your tick on it, and any favorite."]
  })
}

test "someone whom the old release removed is told so when they're let back in" {
  play_upgraded(event => {
    event.let_back_in("Ed")
    expect signed_in("ed").send(Server.voting.sheet(event.id)).notice == :removed
  })
}
