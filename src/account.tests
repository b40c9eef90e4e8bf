import test_tabs { BrowserTab, css, open_tab }
import server/scenarios {
  Checkpoint, TestClient, anonymous, as_user, becomes_true, checkpoint, last_as_reply, wait,
}
import ./main { play }
import ./users { invited, sign_in_by_form }

test "signing in takes the right password, which its owner can change" with scenarios, test_tabs {
  play(() => {
    (_, tab) = (invited("ann"), open_tab("/"))
    sign_in_by_form(tab, "ann", "a-wrong-one")
    expect tab.is_visible("Those details don't match an account.")
    sign_in_by_form(tab, "ann", "a-password")
    tab.visit("/account")
    tab.type("Current password", "a-password")
    tab.type("New password", "another-password")
    tab.click("Change password")
    expect tab.is_visible("Your password has been changed.")
  })
}

test "people can change their own name" with scenarios, test_tabs {
  play(() => {
    (ann, _) = invited("ann")
    tab = ann.open_tab("/account")
    tab.type("Your name", "Ann Lee")
    tab.click("Change name")
    expect ann.send(Server.account.me()).name == "Ann Lee"
  })
}

test "a visitor is told what the app is, and how to get in" with scenarios, test_tabs {
  play(() => {
    tab = open_tab("/changes")
    expect tab.is_visible("Fair Review Turns")
    expect tab.is_visible("New here? Ask your lead for an invitation.")
  })
}

test "someone who wasn't invited is sent no mail, and can't sign in or sign up"
    with scenarios, test_tabs {
  play(() => {
    (tab, since) = (open_tab("/"), checkpoint())
    expect tab.texts(css("a, button")) == ["Sign in", "Forgot your password?"]
    tab.click("Forgot your password?")
    tab.type("Email", "di@example.com")
    tab.click("Send a link")
    expect tab.has_text(css("form"), "If that address has an account, a link is on its way.")

    signing_up = `{"name":"di","email":"di@example.com","password":"a-password"}`
    reply = anonymous().post("/_calls/account/join", signing_up)
    expect reply.status() == 400 and reply.body.contains("out_of_date")  // There's no such route.
    wait(30m)
    expect since.outgoing_calls("MAIL").is_empty()
    tab.visit("/")
    sign_in_by_form(tab, "di", "a-password")
    expect tab.is_visible("Those details don't match an account.")
  })
}
