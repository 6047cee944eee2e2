import test_tabs { css, open_tab }
import server/scenarios { anonymous, checkpoint }
import ./main { play }
import ./people
import ./reset
import ./helpers/users { joined, sign_in_by_form, signed_in }

test "a visitor is told to ask for an invitation, and can only sign in" with scenarios, test_tabs {
  play(() => {
    tab = open_tab("/")
    expect tab.is_visible("New here? Ask your circle's leader to invite you.")
    expect tab.texts(css("label")) == ["Email", "Password"] and tab.count(css("input")) == 2
    expect tab.texts(css("button, a")) == ["Sign in", "Forgot your password?"]
  })
}

test "signing in takes the right password, which its owner can change" with scenarios, test_tabs {
  play(() => {
    (_, tab) = (joined("ann"), open_tab("/"))
    sign_in_by_form(tab, "ann", "a-wrong-one")
    expect tab.is_visible("Those details don't match an account.")
    sign_in_by_form(tab, "ann", "a-password")
    tab.visit("/account")
    tab.type("Current password", "a-password")
    tab.type("New password", "another-password")
    tab.click("Change password")
    expect tab.is_visible("Your password has been changed.")
  })
}

test "nobody joins without an invitation" with scenarios {
  play(() => {
    since = checkpoint()
    code: Text? = each(none, some(""), some("123456"))
    expect anonymous()
        .send(Server.account.join("ann", "ann@example.com", "a-password", code)) fails e
      and e.kind is :forbidden
      and e.message == "You need an invitation to join."
    expect anonymous().send(Server.account.sign_in("ann@example.com", "a-password")) fails _
    anonymous().send(Server.reset.send_link("ann@example.com"))
    scenarios.wait(1m)
    expect since.outgoing_calls("MAIL ann@example.com").is_empty()
    expect signed_in("admin").send(Server.people.list()).size == 1
  })
}
