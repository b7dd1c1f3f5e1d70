import test_tabs { css }
import server/scenarios { becomes_true, wait }
import ./account { signed_in }
import ./depot { having_read, open_depot, sheet_of }
import ./journeys { NewLeg }
import ./lot { clock, warm }
import ./main { play }
import ./people { invited }
import ./sample { as_character, load_sample }
import ./sheet
import ./spells { fill_in_report }

with scenarios

test "only a quality lead decides, and not once she's been given another role" {
  play(() => {
    (team, admin, (former, former_id)) = (open_depot(), signed_in("admin"), invited("Ada", :lead))
    admin.send(Server.people.set_role(former_id, :dock))
    for person in [copy team.dev, copy team.omar, admin, former] {
      expect person.send(Server.decisions.release(having_read(1), "")) fails e
        and e.message == "Only a quality lead can release or reject a lot."
      expect person.send(Server.decisions.reject(having_read(1), "No")) fails e
        and e.kind is :forbidden
    }
  })
}

test "a lot can use all of its allowance, with overlaps counted once, but not a minute more" {
  play(() => {
    team = open_depot()
    team.dev.send(Server.spells.record("L-1", warm(clock(6, 0), clock(7, 30))))
    team.omar.send(Server.spells.record("L-1", warm(clock(6, 30), clock(8, 0))))
    team.ines.send(Server.decisions.release(having_read(3), ""))

    team.dev.send(Server.spells.record("L-1", warm(clock(5, 10), clock(5, 11))))
    expect team.ines.send(Server.decisions.release(having_read(5), "")) fails e
      and e.message == "This lot is 1 min over its allowance, so it can't be released."
    team.ines.send(Server.decisions.reject(having_read(5), "Over"))
  })
}

test "a lot isn't released until it's back in the cold" {
  play(() => {
    team = open_depot()
    team.omar.send(Server.spells.record("L-1", warm(clock(8, 55), none)))
    expect team.ines.send(Server.decisions.release(having_read(2), "")) fails e
      and e.message.contains("still out of cold")
    team.omar.send(Server.spells.end("L-1", 1))
    team.ines.send(Server.decisions.release(having_read(3), ""))
  })
}

test "a decision is refused if an entry came while she was reading, even one that was undone" {
  play(() => {
    (team, spell) = (open_depot(), warm(clock(6, 0), clock(6, 5)))
    team.dev.send(Server.spells.record("L-1", spell))
    team.dev.send(Server.spells.withdraw("L-1", 1, Seen.of(spell), "Wrong lot"))
    for count in [1, 2, 4] {
      expect team.ines.send(Server.decisions.release(having_read(count), "")) fails e
        and e.message.contains("changed while you were reading")
      expect team.ines.send(Server.decisions.reject(having_read(count), "No")) fails e
        and e.code == "changed_elsewhere"
    }
  })
}

test "the same decision isn't made twice running" {
  play(() => {
    ines = copy open_depot().ines
    ines.send(Server.decisions.release(having_read(1), ""))
    expect ines.send(Server.decisions.release(having_read(2), "")) fails e
      and e.message == "This lot has already been released."
    ines.send(Server.decisions.reject(having_read(2), "Recalled"))
    expect ines.send(Server.decisions.reject(having_read(3), "Recalled")) fails e
      and e.message == "This lot has already been rejected."
  })
}

// ## Through the page

test "a late report puts a released lot back on hold, and she signs again" with test_tabs {
  play(() => {
    team = open_depot()
    team.dev.send(Server.spells.record("L-1", warm(clock(6, 0), clock(6, 30))))
    lead = team.ines.open_tab("/lots/L-1")
    lead.click("Release")
    expect lead.is_visible("You're signing on 2 entries, with 30 min used of 2 h.")
    lead.click("Sign and release")
    expect lead.texts(css(".banner h2")) == ["Released"]

    driver = team.dev.open_tab("/lots/L-1")
    expect lead.is_visible("Reject") and not driver.is_visible("Reject")
    fill_in_report(driver, "06:20", "06:50")
    expect driver.is_visible("This lot has been released. Saving puts it back on hold.")
    driver.click("Record")

    expect becomes_true(15s, () => lead.texts(css(".banner h2")) == ["Back on hold"])
    expect lead.texts(css(".banner [role=status] p")) == [
      "Ines released it on Mar 1, 2027, 9:00 AM, with 30 min used.",
      "After 1 change since then, it has used 50 min.",
    ]
    expect lead.is_disabled("Release")
    wait(2s)
    for label in ["I've read this", "Release", "Sign and release"] { lead.click(label) }
    expect lead.texts(css(".banner h2")) == ["Released"] and lead.count(css(".unsigned")) == 0
  })
}

test "she can't sign for an entry that came behind her dialog, however often she presses"
    with test_tabs {
  play(() => {
    team = open_depot()
    tab = team.ines.open_tab("/lots/L-1")
    tab.click("Release")
    team.dev.send(Server.spells.record("L-1", warm(clock(6, 0), clock(6, 30))))
    wait(15s)
    for _ in 0..3 { tab.click("Sign and release") }
    expect tab.has_text(css("dialog"), "changed while you were reading")
    expect sheet_of(team.ines, "L-1").signature is none

    tab.click("Cancel")
    expect tab.texts(css(".unread strong")) == ["Dev recorded spell 1"]
  })
}

test "a release that a report overtakes on the network is refused" with test_tabs {
  play(() => {
    team = open_depot()
    tab = team.ines.open_tab("/lots/L-1")
    tab.click("Release")
    tab.set_network(:late_request(3s))
    tab.click("Sign and release")
    team.dev.send(Server.spells.record("L-1", warm(clock(6, 0), clock(6, 5))))
    wait(15s)
    expect tab.has_text(css("dialog"), "changed while you were reading")
    expect sheet_of(team.ines, "L-1").signature is none
  })
}

test "her own report needs no reading, and a lot that it takes over can only be rejected"
    with test_tabs {
  play(() => {
    tab = open_depot().ines.open_tab("/lots/L-1")
    fill_in_report(tab, "06:00", "08:05")
    tab.click("Record")
    expect tab.is_visible("This lot is 5 min over its allowance, so it can't be released.")
    expect tab.is_disabled("Release")
    tab.click("Reject")
    tab.type("Reason", "Sent for disposal")
    tab.click("Sign and reject")
    expect tab.texts(css(".banner h2")) == ["Rejected"] and tab.is_visible("Sent for disposal")
  })
}

test "she can't sign for an entry that a second sign-in of hers made behind her dialog"
    with test_tabs {
  play(() => {
    load_sample()
    (tab, second) = (as_character(:ines).open_tab("/lots/YOG-1186"), as_character(:ines))
    tab.click("Release")
    expect tab.is_visible("You're signing on 7 entries, with 1 h 7 min used of 4 h.")
    spell = second.send(Server.sheet.current("YOG-1186")).spells[0].spell
    second.send(Server.spells.withdraw("YOG-1186", 1, Seen.of(spell), "Wrong lot"))
    wait(15s)
    tab.click("Sign and release")
    expect second.send(Server.sheet.current("YOG-1186")).signature is none
    expect tab.has_text(css("dialog"), "changed while you were reading")

    tab.click("Cancel")
    expect tab.texts(css(".unread strong")) == ["Ines Duarte withdrew spell 1"]
    for label in ["I've read this", "Release", "Sign and release"] { tab.click(label) }
    expect tab.is_visible("Signed on 8 entries, with 42 min used")
  })
}

test "a report from this screen doesn't excuse an entry of hers from another" with test_tabs {
  play(() => {
    team = open_depot()
    tab = team.ines.open_tab("/lots/L-1")
    fill_in_report(tab, "06:00", "06:10")
    team.ines.send(Server.spells.record("L-1", warm(clock(7, 0), clock(7, 30))))
    tab.click("Record")
    wait(15s)
    expect tab.is_disabled("Release") and tab.is_disabled("Reject")
    expect tab.texts(css(".unread strong")) == ["Ines recorded spell 1", "Ines recorded spell 2"]
  })
}

test "she can't sign for a save of her own that lands behind her dialog" with test_tabs {
  play(() => {
    team = open_depot()
    team.dev.send(Server.spells.record("L-1", warm(clock(8, 0), none)))
    tab = team.ines.open_tab("/lots/L-1")
    tab.set_network(:late_request(3s))
    tab.click("Back in cold, spell 1")
    tab.click("Yes, it's back in cold")
    tab.click("Reject")
    tab.type("Reason", "It's still out")
    wait(15s)
    tab.click("Sign and reject")
    expect sheet_of(team.ines, "L-1").signature is none
    expect tab.has_text(css("dialog"), "changed while you were reading")
  })
}

test "no kind of entry needs reading if she made it on this screen" with test_tabs {
  play(() => {
    tab = open_depot().ines.open_tab("/lots/L-1")
    tab.click("Out of cold now")
    tab.type("What happened", "Probing")
    tab.click("Record")
    tab.click("Back in cold, spell 1")
    tab.click("Yes, it's back in cold")
    tab.click("Correct spell 1")
    tab.type("What happened", "Weighing")
    tab.type("Reason", "Wrong word")
    tab.click("Save the correction")
    for (opener, field, button) in [
      ("Withdraw spell 1", "Reason", "Withdraw it"),
      ("Add a leg", "Vehicle or place", "Add it"),
      ("Withdraw Truck 7", "Reason", "Withdraw it"),
      ("Reject", "Reason", "Sign and reject"),
      ("Release", "Note, if any", "Sign and release"),
    ] {
      tab.click(opener)
      tab.type(field, "Bay 1")
      tab.click(button)
    }

    expect tab.is_visible("Signed on 8 entries, with 0 min used") and tab.is_enabled("Reject")
  })
}

type Arrival = before_her_dialog | behind_her_dialog | after_her_press

test "no entry from elsewhere is signed for unread, whoever makes it and whenever it comes"
    with test_tabs {
  set_time_limit(2m)
  play(() => {
    team = open_depot()
    author = if each(true, false) { copy team.ines } else { copy team.omar }
    (opener, button) = each(("Release", "Sign and release"), ("Reject", "Sign and reject"))
    arrival = each(Arrival.before_her_dialog, Arrival.behind_her_dialog, Arrival.after_her_press)
    entry = Server.journeys.add_leg("L-1", NewLeg { place: "Bay 1", since: clock(8, 0) })

    // She has read one entry that came in, which mustn't cover the next.
    tab = team.ines.open_tab("/lots/L-1")
    author.send(entry)
    wait(3s)
    tab.click("I've read this")

    if arrival is :before_her_dialog { author.send(entry) }
    wait(3s)
    if tab.is_enabled(opener) {
      tab.click(opener)
      tab.type(css("dialog textarea"), "Checked")
      if arrival is :behind_her_dialog { author.send(entry) }
      wait(3s)
      if arrival is :after_her_press { tab.set_network(:late_request(3s)) }
      tab.click(button)
      if arrival is :after_her_press { author.send(entry) }
      wait(5s)
      expect tab.has_text(css("dialog"), "changed while you were reading")
    } else {
      expect arrival is :before_her_dialog and tab.count(css(".unread strong")) == 1
    }

    expect sheet_of(team.ines, "L-1").signature is none
  })
}

test "a report that comes while she looks at what she signed has to be read" with test_tabs {
  play(() => {
    team = open_depot()
    team.ines.send(Server.decisions.release(having_read(1), ""))
    team.dev.send(Server.spells.record("L-1", warm(clock(8, 0), clock(8, 5))))
    tab = team.ines.open_tab("/lots/L-1")
    tab.click("Signed on 1 entry, with 0 min used")
    team.dev.send(Server.spells.record("L-1", warm(clock(6, 0), clock(7, 30))))
    tab.back()
    wait(3s)
    expect tab.is_disabled("Release")
    expect tab.texts(css(".unread strong")) == ["Dev recorded spell 2"]
  })
}

test "wherever she goes in between, she's asked to read just what she hasn't" with test_tabs {
  set_time_limit(2m)
  play(() => {
    team = open_depot()
    team.register("L-2", "Truck 7", driver_id: team.dev_id)
    detour = each("Control room", "All lots", "Control room,L-2,All lots").split(',').list()
    (comes_before_she_leaves, returns_by_link) = (each(true, false), each(true, false))
    entry = Server.spells.record("L-1", warm(clock(7, 0), clock(7, 30)))

    // She reads one entry and makes another, and neither should be put to her again.
    tab = team.ines.open_tab("/lots/L-1")
    team.omar.send(entry)
    wait(3s)
    tab.click("I've read this")
    fill_in_report(tab, "06:00", "06:10")
    tab.click("Record")

    if comes_before_she_leaves { team.dev.send(entry) }
    wait(3s)
    for link in detour { tab.click(link) }
    if not comes_before_she_leaves { team.dev.send(entry) }
    wait(3s)
    if returns_by_link {
      tab.click("L-1")
    } else {
      for _ in detour { tab.back() }
    }

    wait(3s)

    expect tab.is_disabled("Release") and tab.is_disabled("Reject")
    expect tab.texts(css(".unread strong")) == ["Dev recorded spell 3"]
    for label in ["I've read this", "Release", "Sign and release"] { tab.click(label) }
    expect sheet_of(team.ines, "L-1").signature?.entries_seen == 4
  })
}

test "a lot's address in small letters opens the same lot, with the same bookmark" with test_tabs {
  play(() => {
    team = open_depot(allowance: 60)
    tab = team.ines.open_tab("/lots/l-1")
    expect tab.is_visible("L-1 · Salmon")
    tab.click("Control room")
    team.dev.send(Server.spells.record("L-1", warm(clock(7, 0), clock(7, 10))))
    tab.click("L-1")
    wait(3s)
    expect tab.is_disabled("Release")
      and tab.texts(css(".unread strong")) == ["Dev recorded spell 1"]
    for label in ["I've read this", "Release", "Sign and release"] { tab.click(label) }
    expect sheet_of(team.ines, "L-1").summary.standing is :released

    (hidden, missing) = (team.mia.open_tab("/lots/l-1"), team.mia.open_tab("/lots/no-such"))
    expect hidden.is_visible("There's no such lot among those that you can see.")
    expect hidden.screen().replace("/lots/l-1", "/lots/no-such") == missing.screen()
  })
}
