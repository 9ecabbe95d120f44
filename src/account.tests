// Scenes get their users from `signed_in`, and from `invited` in people.tests.
import test_tabs { BrowserTab, open_tab }
import server/scenarios {
  Checkpoint, Reply, TestClient, anonymous, as_user, becomes_true, checkpoint, last_as_reply, wait,
}
import ./main { play }
import ./people { invited }
import ./sample { cannery_with_shipments }

// Returns the code in the newest mail to them, which starts with a link that ends in it.
pub fn mailed_code(name: Str, since: Checkpoint) -> Text {
  to_them: Text = "MAIL {name.lower_ascii()}@example.com"
  expect becomes_true(20s, () => not since.outgoing_calls(to_them).is_empty())
  line = copy last_as_reply(since.outgoing_calls(to_them)).body.lines()[0]
  Text(line.cut('#').1 else panic("the mail has no link"))
}

// The settings in `play` add a manager, who is `signed_in("manager")`.
//
// `Server.FILE.NAME(…)` makes the call that the page would. A client's `send` sends it and returns
// the result, or fails as it would on the page. `post_call` returns the whole reply.
pub fn signed_in(name: Str) -> TestClient {
  signing_in = Server.account.sign_in("{name}@example.com", "a-password")
  as_user(name).with_login(anonymous().post_call(signing_in))
}

pub fn sign_in_by_form(tab: BrowserTab, name: Str, password: Str) {
  tab.type("Email", "{name}@example.com")
  tab.type("Password", password)
  tab.click("Sign in")
}

test "signing in takes the right password, which its owner can change" with scenarios, test_tabs {
  play(() => {
    (_, tab) = (invited("ann").0, open_tab("/account"))
    sign_in_by_form(tab, "ann", "a-wrong-one")
    expect tab.is_visible("Those details don't match an account.")
    sign_in_by_form(tab, "ann", "a-password")
    tab.visit("/account")
    tab.type("Current password", "a-password")
    tab.type("New password", "another-password")
    tab.click("Change password")
    expect tab.is_visible("Your password has been changed.")
  })
}

test "a stranger who asks to join is refused, and gets no mail and no account" with scenarios {
  play(() => {
    (manager, since) = (cannery_with_shipments().manager, checkpoint())
    code = each("", `, "code": "123456"`)
    body = `{"name": "Eve", "email": "eve@example.com", "password": "a-password"` + code + "}"
    reply = anonymous().post("/_calls/account/join", body)
    expect reply.status() == 403 and reply.text_at("message") == "You need an invitation to join."

    wait(1m)
    expect since.outgoing_calls("MAIL eve@example.com").is_empty()
    expect manager.send(Server.people.list()).map(it => copy it.name).sorted() == ["Ann", "Manager"]
    expect anonymous().send(Server.account.sign_in("eve@example.com", "a-password")) fails _
  })
}

test "the first manager gives their real name" with scenarios, test_tabs {
  play(() => {
    manager = signed_in("manager")
    tab = manager.open_tab("/account")
    tab.type("Your name", "Marta Reyes")
    tab.click("Change name")
    expect manager.send(Server.account.me()).name == "Marta Reyes"
  })
}
