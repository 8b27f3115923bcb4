// These call the server directly, as anyone could.
import calls { Edit }
import tasks
import server/scenarios { anonymous, checkpoint, kill, start }
import ./account { joined, mailed_code, signed_in }
import ./cast { Event, card_of, guest, taste, vote, with_pots, write_note }
import ./main { play }
import ./cook_offs
import ./organizing
import ./people
import ./reset

with scenarios

test "a taster casts a ballot, changes it and withdraws it" {
  play(() => {
    Event { id, ann, .. } = with_pots().opened()
    vote(ann, id, [1, 2], 1)
    vote(ann, id, [3], 3)
    ann.send(Server.voting.set_tried(id, 1, false))
    expect card_of(ann, id) == ([2, 3], some(3))
    ann.send(Server.voting.withdraw(id))
    expect card_of(ann, id) == ([2, 3], none)
  })
}

test "a ballot outlasts its taster's joining again, writing a note or renaming the cook-off" {
  play(() => {
    Event { id, code, ann, .. } = with_pots().opened()
    vote(ann, id, [1, 2], 1)
    _ = ann.send(Server.cook_offs.join(code))
    write_note(ann, id, 3, "Smoky")
    details = copy ann.send(Server.cook_offs.overview(id)).details
    renamed = cook_offs.Details { ..details, title: "Chili Monday" }
    _ = ann.send(Server.organizing.describe(id, Edit.of(details, renamed)))
    expect card_of(ann, id) == ([1, 2], some(1))
  })
}

test "a ballot needs two listed pots, with the favorite among them" {
  play(() => {
    Event { id, ann, .. } = with_pots().opened()
    expect vote(ann, id, [1, 1], 1) fails e and e.message.contains("at least two pots")
    expect vote(ann, id, [9], 1) fails e and e.message == "That pot has been removed."
    expect vote(ann, id, [2], 3) fails e and e.message.contains("a pot that you've tried")
    expect card_of(ann, id) == ([1, 2], none)
  })
}

test "no cook can tick their own pot, even one who was named before they had an account" {
  play(() => {
    Event { id, code, bo, .. } = with_pots().opened()
    expect taste(bo, id, [1]) fails e and e.message == "Your own pot can't be on your ballot."
    expect vote(bo, id, [2, 3], 1) fails _
    expect taste(guest("Di", code), id, [3]) fails e and e.kind is :forbidden
  })
}

test "whoever is offered an account can join a cook-off, and be kept from their own pot" {
  set_time_limit(5m)
  play(() => {
    event = with_pots().opened()
    sign = each(".", "+", "-", "_", "'", "X", "/", "?", "!", "%", "#", "=", "é")
    is_invited = each(false, true)
    mailbox: Text = "di{sign}lee"
    (address, since) = (Text("{mailbox}@example.com"), checkpoint())
    offer = if is_invited {
      signed_in("admin").post_call(Server.people.invite("Di", address, :member))
    } else {
      anonymous().post_call(Server.account.join("Di", address, "a-password", none))
    }

    if offer.status() != 200 {
      expect offer.status() == 400 and not ".-_'X".contains(sign)
      return
    }

    if is_invited {
      anonymous().send(Server.reset.set_password(mailed_code(mailbox, since), "a-password"))
    } else {
      code = mailed_code(mailbox.lower_ascii(), since)
      anonymous().send(Server.account.join("Di", address, "a-password", code))
    }

    di = signed_in(mailbox)
    _ = di.send(Server.cook_offs.join(event.code))
    event.add_pot("Mole", [address])
    expect taste(di, event.id, [5]) fails e and e.message == "Your own pot can't be on your ballot."
  })
}

test "nobody votes before voting opens, or after it closes" {
  play(() => {
    event = with_pots()
    Event { id, bo, .. } = event
    expect taste(bo, id, [2]) fails e and e.message == "Voting hasn't opened yet."
    event.open()
    vote(bo, id, [2, 3], 2)
    event.close()
    for call in [
      Server.voting.set_tried(id, 4, true),
      Server.voting.pick_favorite(id, 3),
      Server.voting.withdraw(id),
    ] {
      expect bo.send(call) fails e and e.message.contains("Voting has closed")
    }
  })
}

test "someone who hasn't joined can't vote, even the site's admin" {
  play(() => {
    id = with_pots().opened().id
    for stranger in [joined("Mal"), signed_in("admin")] {
      expect taste(stranger, id, [1]) fails e and e.kind is :not_found
      expect card_of(stranger, id) fails e and e.kind is :not_found
    }

    expect taste(anonymous(), id, [1]) fails e and e.kind is :signed_out
  })
}

test "choosing a favorite on one device while unticking it on another can't spoil the ballot" {
  play(() => {
    Event { id, ann, .. } = with_pots().opened()
    vote(ann, id, [1, 2, 3], 1)
    racing = [Server.voting.pick_favorite(id, 2), Server.voting.set_tried(id, 2, false)]
    simulate(only: [], () => {
      replies = tasks.map_index(2, i => ann.post_call(racing[i]))
      expect replies.count(reply => reply.status() == 200) == 1
      if replies[0].status() == 200 {
        expect card_of(ann, id) == ([1, 2, 3], some(2))
      } else {
        expect card_of(ann, id) == ([1, 3], some(1))
      }
    })
  })
}

test "a ballot outlasts a crash, a failing disk and a restart" {
  play(() => {
    Event { id, bo, .. } = with_pots().opened()
    taste(bo, id, [2, 3])
    same_call = bo.with_header("idempotency-key", "favorite")
    _ = simulate(() => same_call.post_call(Server.voting.pick_favorite(id, 3)))
    same_call.send(Server.voting.pick_favorite(id, 3))
    kill()
    start([])
    expect card_of(bo, id) == ([2, 3], some(3))
  })
}
