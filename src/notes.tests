import test_tabs { css }
import server/scenarios { stored_rows }
import ./account { joined }
import ./main { play }
import ./proposals { proposal, refusal }
import ./setup { open_stall }
import ./voting { tasted }

test "a challenge shows its own notes in order, and only an author can delete one"
    with scenarios, test_tabs {
  play(() => {
    (owner, ann) = (open_stall(), joined("ann"))
    id = ann.send(proposal("Otah", "Laksa"))
    owner.send(Server.notes.add(id, "Too spicy."))
    owner.send(Server.notes.add(ann.send(proposal("Rojak", "Satay")), "Too sweet."))
    tab = ann.open_tab("/challenges/{id}")
    tab.type("Your note", "Shiok!")
    tab.click("Add note")
    expect tab.texts(css(".notes p")) == ["Too spicy.", "Shiok!"] and tab.value("Your note") == ""
    expect tab.texts(css(".notes small"))[0].starts_with("Owner, ")
      and tab.count(css(".notes button")) == 1

    anns = copy owner.send(Server.notes.list(id))[1].id
    expect refusal(owner, Server.notes.remove(id, anns)) == "That isn't your note."
    tab.click("Delete “Shiok!”")
    tab.click("Delete")
    expect tab.texts(css(".notes p")) == ["Too spicy."]
  })
}

test "a withdrawn challenge takes its notes with it, and gets no more" with scenarios {
  play(() => {
    owner = open_stall()
    (id, other) = (owner.send(proposal("Otah", "Laksa")), owner.send(proposal("Rojak", "Satay")))
    owner.send(Server.notes.add(id, "Too spicy."))
    owner.send(Server.notes.add(other, "Too sweet."))
    owner.send(Server.proposals.withdraw(id))
    expect owner.send(Server.notes.add(id, "Too late.")) fails e and e.kind is :not_found
    expect stored_rows("notes").size == 1 and owner.send(Server.notes.list(other)).size == 1
  })
}

test "one helper can't bury a vote under notes" with scenarios {
  play(() => {
    (owner, ann) = (open_stall(), joined("ann"))
    id = tasted(owner, "Otah", "Laksa")
    for _ in 0..50 { ann.send(Server.notes.add(id, "Too spicy.")) }
    expect refusal(ann, Server.notes.add(id, "Too spicy."))
      == "You have 50 notes on this challenge. Delete one to add another."

    // That takes nothing from anyone else, or from her notes on another challenge.
    owner.send(Server.notes.add(id, "Shiok!"))
    ann.send(Server.notes.add(tasted(owner, "Rojak", "Satay"), "Too sweet."))
    written = ann.send(Server.notes.list(id))
    expect written.size == 51
    ann.send(Server.notes.remove(id, written[0].id))
    expect refusal(ann, Server.notes.add(id, "Just right.")) == ""
  })
}
