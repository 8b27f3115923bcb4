// Scenes get their users from `joined`, `signed_in` and `join_by_form`, and from people.tests.
import test_tabs { BrowserTab, open_tab }
import server/scenarios {
  Checkpoint, Reply, TestClient, anonymous, as_user, becomes_true, checkpoint, consistently,
  last_as_reply,
}
import ./main { play }
import ./people { invited }
import ./people

// `Server.FILE.NAME(…)` makes the call that the page would. A client's `send` sends it and returns
// the result, or fails as it would on the page. `post_call` returns the whole reply.
pub fn joined(name: Str) -> TestClient {
  if not anyone_may_join { return invited(name).0 }
  joined_at(name, name)
}

// Someone who signs up with an address that has `mailbox` before the @.
pub fn joined_at(mailbox: Str, name: Str) -> TestClient {
  since = checkpoint()
  _ = post_join(mailbox, name, none)
  as_user(mailbox).with_login(post_join(mailbox, name, mailed_code(mailbox.lower_ascii(), since)))
}

fn post_join(mailbox: Str, name: Str, code: Text?) -> Reply {
  anonymous().post_call(Server.account.join(name, "{mailbox}@example.com", "a-password", code))
}

// Returns the code in the newest mail to them, which starts with that or with a link that ends in
// it. An invitation goes to the address as it was typed, and a code to join goes to its lower case.
pub fn mailed_code(name: Str, since: Checkpoint) -> Text {
  to_them: Text = "MAIL {name}@example.com"
  expect becomes_true(20s, () => not since.outgoing_calls(to_them).is_empty())
  line = copy last_as_reply(since.outgoing_calls(to_them)).body.lines()[0]
  Text(line.cut('#').1 else line)
}

// The settings in `play` add an admin, who is `signed_in("admin")`.
pub fn signed_in(name: Str) -> TestClient {
  signing_in = Server.account.sign_in("{name}@example.com", "a-password")
  as_user(name).with_login(anonymous().post_call(signing_in))
}

pub fn join_by_form(tab: BrowserTab, name: Str) {
  if not anyone_may_join {
    _ = invited(name)
    return sign_in_by_form(tab, name, "a-password")
  }

  tab.click("Create an account")
  tab.type("Email", "{name}@example.com")
  tab.type("Name", name)
  tab.type("Password", "a-password")
  since = checkpoint()
  tab.click("Join")
  tab.type("Code", mailed_code(name.lower_ascii(), since))
  tab.click("Join")
}

pub fn sign_in_by_form(tab: BrowserTab, name: Str, password: Str) {
  tab.type("Email", "{name}@example.com")
  tab.type("Password", password)
  tab.click("Sign in")
}

test "signing in takes the right password, which its owner can change" with scenarios, test_tabs {
  play(() => {
    (_, tab) = (joined("ann"), open_tab("/"))
    sign_in_by_form(tab, "ann", "a-wrong-one")
    expect tab.is_visible("Those details don't match an account.")
    sign_in_by_form(tab, "ann", "a-password")
    tab.visit("/account")
    tab.type("Current password", "a-password")
    tab.type("New password", "another-password")
    tab.click("Change password")
    expect tab.is_visible("Your password has been changed.")
  })
}

test "nobody joins without the code that was mailed to their address" with scenarios {
  play(() => {
    since = checkpoint()
    _ = post_join("ann", "Ann", none)
    code = if anyone_may_join { mailed_code("ann", since) } else { "" }
    refusal = if anyone_may_join { "That code is wrong" } else { "You need an invitation" }
    expect post_join("bo", "Bo", code).contains(refusal)
    expect anonymous().send(Server.account.sign_in("bo@example.com", "a-password")) fails _
  })
}

test "an address that no cook-off would take is refused before a code is mailed" with scenarios {
  play(() => { expect post_join("sales/east", "Ann", none).status() == 400 })
}

const leave_tag_out = "That address has a +tag. Leave the tag out, and try again."

test "an address with a +tag can't sign up or be invited, and gets no mail" with scenarios {
  play(() => {
    (_, (staff, _)) = (joined("bo"), invited("clerk", :staff))
    since = checkpoint()
    joining = Server.account.join("Bo", "bo+2@example.com", "a-password", none)
    expect anonymous().send(joining) fails e and e.message == leave_tag_out and e.field == "email"
    inviting = Server.people.invite("Bo", "bo+2@example.com", :member)
    expect staff.send(inviting) fails e and e.message == leave_tag_out and e.field == "email"
    expect joined_at("bo.2", "Bo").send(Server.account.my_name()) == "Bo"
    expect consistently(1m, () => since.outgoing_calls("MAIL").size == 1)
  })
}

test "an address is refused for its tag just if it has a +, wherever that is" with scenarios {
  set_time_limit(2m)
  play(() => {
    (admin, pieces) = (signed_in("admin"), [Text("bo"), Text("+"), Text("2"), Text("-")])
    mailbox: Text = "{pieces[each(0..4)]}{pieces[each(0..4)]}"
    (to_join, to_invite) = (Text("{mailbox}@example.com"), Text("{mailbox}@EXAMPLE.org"))
    for reply in [
      anonymous().post_call(Server.account.join("Bo", to_join, "a-password", none)),
      admin.post_call(Server.people.invite("Bo", to_invite, :member)),
    ] {
      if mailbox.has('+') {
        expect reply.status() == 400 and reply.contains(leave_tag_out)
      } else {
        expect reply.status() == 200
      }
    }
  })
}
