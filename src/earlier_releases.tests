// Starts the server on a data folder that an earlier release saved. Those folders are in test/, and
// each has a file of tests by the same name, which says what's in it.
import server/scenarios { day, wait }
import ./account { signed_in }
import ./cast { Event }
import ./cook_offs
import ./main { play_from }

// The scene gets Ann's cook-off that has this title.
pub fn play_saved(folder: [(Str, [u8])], title: Str = "Chili Friday", scene: fn(Event)) {
  paths = folder.map(((name, _)) => "data/{name}")
  play_from(List.filled_by(folder.size, i => (paths[i][..], folder[i].1)), () => {
    // Every scene uses the same idempotency keys, so the saved ones have to expire.
    wait(day * 2)
    ann = signed_in("ann")
    hosted = ann.send(Server.cook_offs.mine())
    found = hosted.first_where(it => it.details.title == title) else panic("it was saved")
    scene(Event { id: found.id, code: found.code, ann, bo: signed_in("bo"), cy: signed_in("cy") })
  })
}
