// Scenes get their users from `new_skipper` and `signed_in`, and from people.tests.
import test_tabs { BrowserTab, css, open_tab }
import server/scenarios {
  Checkpoint, TestClient, anonymous, as_user, becomes_true, checkpoint, last_as_reply, wait,
}
import ./main { play }
import ./people { invited }

// `Server.FILE.NAME(…)` makes the call that the page would. A client's `send` sends it and returns
// the result, or fails as it would on the page. `post_call` returns the whole reply.
pub fn new_skipper(name: Str) -> TestClient { invited(name).0 }

// Returns the code in the newest mail to them, which starts with a link that ends in it.
pub fn mailed_code(name: Str, since: Checkpoint) -> Text {
  to_them: Text = "MAIL {name.lower_ascii()}@example.com"
  expect becomes_true(20s, () => not since.outgoing_calls(to_them).is_empty())
  line = copy last_as_reply(since.outgoing_calls(to_them)).body.lines()[0]
  Text(line.cut('#').1 else panic("it has a link"))
}

// The settings in `play` add an admin, who is `signed_in("admin")`.
pub fn signed_in(name: Str) -> TestClient {
  signing_in = Server.account.sign_in("{name}@example.com", "a-password")
  as_user(name).with_login(anonymous().post_call(signing_in))
}

pub fn sign_in_by_form(tab: BrowserTab, name: Str, password: Str) {
  tab.type("Email", "{name}@example.com")
  tab.type("Password", password)
  tab.click("Sign in")
}

test "signing in takes the right password, which its owner can change" with scenarios, test_tabs {
  play(() => {
    (_, tab) = (new_skipper("ann"), open_tab("/"))
    sign_in_by_form(tab, "ann", "a-wrong-one")
    expect tab.is_visible("Those details don't match an account.")
    sign_in_by_form(tab, "ann", "a-password")
    tab.visit("/account")
    tab.type("Current password", "a-password")
    tab.type("New password", "another-password")
    tab.click("Change password")
    expect tab.is_visible("Your password has been changed.")
  })
}

test "a visitor is told to ask for an invitation" with scenarios, test_tabs {
  play(() => {
    tab = open_tab("/")
    expect tab.texts(css(".sign-in button")) == ["Sign in"]
    expect tab.has_text(css(".sign-in"), "Ask the mutual for an invitation")
  })
}

test "a request to join is refused, and makes no account and sends no mail" with scenarios {
  play(() => {
    since = checkpoint()
    for code in ["null", `""`, `"123456"`] {
      body = `{"name":"Ole","email":"ole@example.com","password":"a-password","code":` + code + "}"
      reply = anonymous().post("/_calls/account/join", body)
      expect reply.status() == 403 and reply.contains("You need an invitation to join.")
    }

    wait(1m)
    expect since.outgoing_calls("MAIL ole@example.com").is_empty()
    expect anonymous().send(Server.account.sign_in("ole@example.com", "a-password")) fails _
  })
}
