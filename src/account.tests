import test_tabs { css, open_tab }
import server/scenarios { anonymous, checkpoint, move_clock, wait }
import ./logbook
import ./main { play }
import ./scenes { new_skipper, sign_in_by_form }

test "signing in takes the right password, which its owner can change" with scenarios, test_tabs {
  play(() => {
    (_, tab) = (new_skipper("ann"), open_tab("/"))
    sign_in_by_form(tab, "ann", "a-wrong-one")
    expect tab.is_visible("Those details don't match an account.")
    sign_in_by_form(tab, "ann", "a-password")
    tab.visit("/account")
    tab.type("Current password", "a-password")
    tab.type("New password", "another-password")
    tab.click("Change password")
    expect tab.is_visible("Your password has been changed.")
  })
}

test "a visitor is told to ask for an invitation" with scenarios, test_tabs {
  play(() => {
    tab = open_tab("/")
    expect tab.texts(css(".sign-in button")) == ["Sign in"]
    expect tab.has_text(css(".sign-in"), "Ask the mutual for an invitation")
  })
}

test "a request to join is refused, and makes no account and sends no mail" with scenarios {
  play(() => {
    since = checkpoint()
    for code in ["null", `""`, `"123456"`] {
      body = `{"name":"Ole","email":"ole@example.com","password":"a-password","code":` + code + "}"
      reply = anonymous().post("/_calls/account/join", body)
      expect reply.status() == 403 and reply.contains("You need an invitation to join.")
    }

    wait(1m)
    expect since.outgoing_calls("MAIL ole@example.com").is_empty()
    expect anonymous().send(Server.account.sign_in("ole@example.com", "a-password")) fails _
  })
}

test "a sign-in lasts 30 days, even if it's used" with scenarios {
  play(() => {
    ann = new_skipper("ann")
    move_clock(24h * 30 - 1h)
    _ = ann.send(Server.logbook.mine())
    move_clock(2h)
    expect ann.post_call(Server.logbook.mine()).status() == 401
  })
}
