// test/store_with_odd_names has the data folder that commit 4679e64 saved in a scene. It's
// `with_no_cooks()`, except that pot 1's cook is di+chili@example.com, who has no account. Its one
// prize is named with just a zero-width space, and has pots 1 and 2.
import test_tabs
import server/scenarios { day, wait }
import ./account { signed_in }
import ./cast { Event }
import ./cook_offs
import ./main { play_from }
import ./pots

with scenarios

const first_part: [u8] = embed "../test/store_with_odd_names/state.0"
const second_part: [u8] = embed "../test/store_with_odd_names/state.1"
const end: [u8] = embed "../test/store_with_odd_names/state.end"
const repeats: [u8] = embed "../test/store_with_odd_names/state.repeats"

fn play_saved(scene: fn(Event)) {
  files: [(Str, [u8])] = [
    ("data/state.0", first_part),
    ("data/state.1", second_part),
    ("data/state.end", end),
    ("data/state.repeats", repeats),
  ]

  play_from(files, () => {
    // Every scene uses the same idempotency keys, so the saved ones have to expire.
    wait(day * 2)
    ann = signed_in("ann")
    chili = copy ann.send(Server.cook_offs.mine())[0]
    scene(Event { id: chili.id, code: chili.code, ann, bo: signed_in("bo"), cy: signed_in("cy") })
  })
}

test "a cook who was saved with a +tag stays through other edits, but can't be named anew"
    with test_tabs {
  play_saved(event => {
    Event { id, ann, .. } = event
    event.open()
    tab = ann.open_tab("/cook-offs/{id}/pots")
    tab.click("Edit Texas Red")
    tab.type("Name", "Rojo")
    tab.type("Cooks", "bo@example.com,")
    tab.click("Save pot")
    entry = copy ann.send(Server.pots.list(id))[0].entry
    expect entry.dish.name == "Rojo" and entry.cooks == ["di+chili@example.com", "bo@example.com"]

    expect event.name_cooks(2, ["di+chili@example.com"]) fails e and e.message.contains("+tag")
    expect event.name_cooks(1, ["di+chili@example.com", "cy+chili@example.com"]) fails e
      and e.message.contains("“cy+chili@example.com” has a +tag")
    event.name_cooks(1, [])
    expect event.name_cooks(1, ["di+chili@example.com"]) fails e and e.message.contains("+tag")
  })
}
