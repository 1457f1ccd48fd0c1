import test_tabs { BrowserTab, css, open_blank_tab }
import server/scenarios { stored_rows, wait }
import ./helpers { challenge_tab, joined, open_stall, proposal, refusal, sign_in_by_form, tasted }
import ./main { play }
import ./proposals

test "a challenge shows its own notes in order, and only an author can delete one"
    with scenarios, test_tabs {
  play(() => {
    (owner, ann) = (open_stall(), joined("ann"))
    id = ann.send(proposal("Otah", "Laksa"))
    owner.send(Server.notes.add(id, "Too spicy."))
    owner.send(Server.notes.add(ann.send(proposal("Rojak", "Satay")), "Too sweet."))
    tab = challenge_tab(ann, id)
    tab.type("Your note", "Shiok!")
    tab.click("Add note")
    expect tab.texts(css(".notes p")) == ["Too spicy.", "Shiok!"] and tab.value("Your note") == ""
    expect tab.texts(css(".notes small"))[0].starts_with("Owner, ")
      and tab.count(css(".notes button")) == 1

    anns = copy owner.send(Server.notes.list(id))[1].id
    expect refusal(owner, Server.notes.remove(id, anns)) == "That isn't your note."
    tab.click("Delete “Shiok!”")
    tab.click("Delete")
    expect tab.texts(css(".notes p")) == ["Too spicy."]
  })
}

test "a withdrawn challenge takes its notes with it, and gets no more" with scenarios {
  play(() => {
    owner = open_stall()
    (id, other) = (owner.send(proposal("Otah", "Laksa")), owner.send(proposal("Rojak", "Satay")))
    owner.send(Server.notes.add(id, "Too spicy."))
    owner.send(Server.notes.add(other, "Too sweet."))
    owner.send(Server.proposals.withdraw(id))
    expect owner.send(Server.notes.add(id, "Too late.")) fails e and e.kind is :not_found
    expect stored_rows("notes").size == 1 and owner.send(Server.notes.list(other)).size == 1
  })
}

test "one helper can't bury a vote under notes" with scenarios {
  play(() => {
    (owner, ann) = (open_stall(), joined("ann"))
    id = tasted(owner, "Otah", "Laksa")
    for _ in 0..50 { ann.send(Server.notes.add(id, "Too spicy.")) }
    expect refusal(ann, Server.notes.add(id, "Too spicy."))
      == "You have 50 notes on this challenge. Delete one to add another."

    // That takes nothing from anyone else, or from her notes on another challenge.
    owner.send(Server.notes.add(id, "Shiok!"))
    ann.send(Server.notes.add(tasted(owner, "Rojak", "Satay"), "Too sweet."))
    written = ann.send(Server.notes.list(id))
    expect written.size == 51
    ann.send(Server.notes.remove(id, written[0].id))
    expect refusal(ann, Server.notes.add(id, "Just right.")) == ""
  })
}

// Signs the owner in, in a browser of their own, at `address`.
fn tab_abroad(zone: Str, language: Str, address: Str) -> BrowserTab {
  tab = open_blank_tab(browser: "{zone} {language}")
  tab.set_time_zone(zone)
  tab.set_language(language)
  tab.visit(address)
  sign_in_by_form(tab, "owner", "a-password")
  tab
}

test "a note has the minute in which it was written in Singapore, wherever and whenever it's read"
    with scenarios, test_tabs {
  zone = each("Europe/London", "America/Los_Angeles", "Asia/Singapore")
  (language, days_later) = (each("en-US", "de"), each(0, 40))
  play(() => {
    (_, ann) = (open_stall(), joined("ann"))
    id = ann.send(proposal("Otah", "Laksa"))
    wait(8h + 40s, jumps: 2)
    ann.send(Server.notes.add(id, "Shiok!"))
    expect "{ann.send(Server.notes.list(id))[0].written_at}".starts_with("2027-03-01T17:00:40")
    wait(24h * days_later, jumps: 2)

    (tab, written) = (tab_abroad(zone, language, "/challenges/{id}"), css(".notes time"))
    expect tab.texts(written) == ["2 Mar 2027, 1:00am"] and tab.attribute(written, "title") is none
  })
}
