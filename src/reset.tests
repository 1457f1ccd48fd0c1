import test_tabs { open_tab, role }
import server/scenarios { anonymous, becomes_true, checkpoint, consistently, wait }
import ./account
import ./helpers {
  challenge_tab, invited, joined, mailed_code, otah_proposed, sign_in_by_form, signed_in,
}
import ./main { play }
import ./people

test "a mailed link replaces a forgotten password, and works once" with scenarios, test_tabs {
  play(() => {
    (old_session, tab, since) = (joined("ann"), open_tab("/sign-in"), checkpoint())
    tab.click("Forgot your password?")
    tab.type("Email", "ann@example.com")
    tab.click("Send a link")
    expect tab.has_text(role(:status), "only the owner can send your invitation again")
    code = mailed_code("ann", since)

    tab.visit("/reset#{code}")
    tab.type("Password", "another-password")
    tab.click("Set password")
    tab.click("Sign in with it")
    sign_in_by_form(tab, "ann", "another-password")
    expect tab.is_visible("Your account")
    expect old_session.send(Server.account.name()) fails e and e.kind is :signed_out
    expect anonymous().send(Server.reset.set_password(code, "a-third-password")) fails _
  })
}

test "asking for a link doesn't send an invitation again, or show who has one" with scenarios {
  spelling = each("cy@example.com", "CY@Example.com", " cy@example.com\t", "\u{ff43}y@example.com")
  play(() => {
    ((mei, _), since) = (invited("mei", :family), checkpoint())
    signed_in("owner").send(Server.people.invite("Cy", "cy@example.com", :helper))
    code = mailed_code("cy", since)
    wait(11m)  // Any sooner, and no second link would be sent anyway.

    for caller in [mei, anonymous()] {
      reply = caller.post_call(Server.reset.send_link(spelling))
      for_stranger = caller.post_call(Server.reset.send_link("stranger@example.com"))
      expect (reply.status(), reply.body) == (200, for_stranger.body)
    }

    expect consistently(20s, () => since.outgoing_calls("MAIL").size == 1)
    anonymous().send(Server.reset.set_password(code, "a-password"))
    expect signed_in("cy").send(Server.account.name()) == "Cy"
  })
}

test "a reset in another browser ends the session, and what was typed is there after signing in"
    with scenarios, test_tabs {
  play(() => {
    ((crew, id), since) = (otah_proposed(), checkpoint())
    tab = challenge_tab(crew.ann, id)
    tab.type("Your note", "More chilli")

    anonymous().send(Server.reset.send_link("ann@example.com"))
    elsewhere = open_tab("/reset#{mailed_code("ann", since)}", browser: "another")
    elsewhere.type("Password", "another-password")
    elsewhere.click("Set password")
    expect becomes_true(1m, () => tab.is_visible("Your session has ended."))

    sign_in_by_form(tab, "ann", "another-password")
    expect not tab.is_visible("Your session has ended.") and tab.value("Your note") == "More chilli"
  })
}
