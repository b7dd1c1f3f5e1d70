import tasks
import test_tabs { css, open_tab }
import server/scenarios { TestClient, anonymous, checkpoint, kill, start, wait }
import ./account { mailed_code, signed_in }
import ./depot { open_depot }
import ./main { play }
import ./people
import ./reset
import ./sample { as_character, load_sample }
import ../share/roles { Role }

// Returns someone whom the admin has invited, and their account's id.
pub fn invited(name: Str, role: Role = :driver) -> (TestClient, Text) {
  (admin, since) = (signed_in("admin"), checkpoint())
  admin.send(Server.people.invite(name, "{name.lower_ascii()}@example.com", role))
  anonymous().send(Server.reset.set_password(mailed_code(name, since), "a-password"))
  (signed_in(name), id_of(admin, name))
}

fn id_of(staff: TestClient, name: Str) -> Text {
  everyone = staff.send(Server.people.list())
  copy (everyone.first_where(it => it.email == "{name.lower_ascii()}@example.com")
    else panic("not listed")).id
}

test "an admin invites someone as a lead, demotes them, and disables them"
    with scenarios, test_tabs {
  play(() => {
    (office, since) = (signed_in("admin").open_tab("/account"), checkpoint())
    office.click("People")
    office.click("Invite someone")
    office.type("Their name", "ann")
    office.type("Their email", "ann@example.com")
    office.type("Their role", "lead")
    office.click("Invite")
    anonymous().send(Server.reset.set_password(mailed_code("ann", since), "a-password"))

    ann = signed_in("ann")
    expect ann.send(Server.people.list()).size == 2
    office.click("Manage ann@example.com")
    office.click("Make driver")
    expect ann.send(Server.people.list()) fails e and e.kind is :forbidden
    office.click("Manage ann@example.com")
    office.click("Disable")
    expect ann.send(Server.people.list()) fails e and e.kind is :signed_out
  })
}

test "a lead can't give a role, or change their equals or an admin" with scenarios {
  play(() => {
    ((ann, _), _) = (invited("ann", :lead), invited("bo", :lead))
    inviting = Server.people.invite("cy", "cy@example.com", :lead)
    expect ann.send(inviting) fails e and e.kind is :forbidden
    for person in ann.send(Server.people.list()) {
      expect ann.send(Server.people.set_disabled(person.id, true)) fails e and e.kind is :forbidden
    }
  })
}

test "an admin can disable another, even the first, but not themselves" with scenarios {
  play(() => {
    ((ann, ann_id), first) = (invited("ann", :admin), signed_in("admin"))
    ann.send(Server.people.set_disabled(id_of(ann, "admin"), true))
    expect first.send(Server.people.list()) fails e and e.kind is :signed_out
    expect ann.send(Server.people.set_disabled(ann_id, true)) fails e and e.kind is :forbidden
  })
}

test "a lead can invite a driver again, but can't change someone's role that way" with scenarios {
  play(() => {
    (lead, _) = invited("Ines", :lead)
    signed_in("admin").send(Server.people.invite("Lena", "lena@example.com", :dock))
    expect lead.send(Server.people.invite("Lee", "lena@example.com", :driver)) fails e
      and e.kind is :forbidden
    for name in ["Tim", "Tom"] {
      lead.send(Server.people.invite(name, "tom@example.com", :driver))
    }

    expect lead.send(Server.people.list()).filter(it => it.is_invited).map(it => (it.name, it.role))
      == [("Lena", :dock), ("Tom", :driver)]
  })
}

test "a new ADMIN_EMAIL adds another admin to a register that's in use" with scenarios {
  play(() => {
    _ = invited("ann")
    kill()
    start(["ADMIN_EMAIL=second@example.com"])
    expect signed_in("second").send(Server.people.list()).count(it => it.role is :admin) == 2
  })
}

// ## Enabling

fn can_sign_in(name: Str) -> Bool {
  anonymous().post_call(Server.account.sign_in("{name}@example.com", "a-password")).status() < 300
}

test "only an admin enables someone, whoever disabled them" with scenarios {
  play(() => {
    (team, admin) = (open_depot(), signed_in("admin"))
    admin.send(Server.people.set_disabled(team.mia_id, true))
    team.ines.send(Server.people.set_disabled(team.dev_id, true))
    for (name, id) in [("mia", team.mia_id), ("dev", team.dev_id)] {
      expect team.ines.send(Server.people.set_disabled(id, false)) fails e
        and e.message == "Only an admin can enable someone."
      expect not can_sign_in(name)
      admin.send(Server.people.set_disabled(id, false))
      expect can_sign_in(name)
    }
  })
}

test "a lead can't let a disabled person in by inviting them afresh" with scenarios {
  play(() => {
    ((lead, _), admin) = (invited("Ines", :lead), signed_in("admin"))
    invitation = Server.people.invite("Tom", "tom@example.com", :driver)
    lead.send(invitation)
    id = id_of(admin, "Tom")
    admin.send(Server.people.set_disabled(id, true))
    expect lead.send(Server.people.withdraw(id)) fails e and e.kind is :forbidden
    expect lead.send(invitation) fails _

    admin.send(Server.people.withdraw(id))
    lead.send(invitation)
  })
}

test "a lead's screen offers to disable someone, and only an admin's to enable them"
    with scenarios, test_tabs {
  play(() => {
    (team, email) = (open_depot(), each("dev@example.com", "omar@example.com"))
    lead = team.ines.open_tab("/people")
    lead.click("Manage {email}")
    lead.click("Disable")
    expect lead.is_visible("Disabled") and not lead.is_visible("Manage {email}")

    office = signed_in("admin").open_tab("/people")
    office.click("Manage {email}")
    office.click("Enable")
    expect not office.is_visible("Disabled")
  })
}

// ## Names

fn is_refused_as_a_twin(staff: TestClient, name: Str, email: Str) -> Bool {
  staff.send(Server.people.invite(name, email, :driver)) catch e {
    return e.field == "name" and e.message.contains("Add something that tells them apart")
  }

  false
}

test "nobody is invited in the name of someone who works here, or who is disabled" with scenarios {
  play(() => {
    load_sample()
    (lead, since) = (as_character(:ines), checkpoint())
    dev = lead.send(Server.people.list()).filter(it => it.name == "Dev Patel")[0]
    for is_disabled in [false, true] {
      if is_disabled { lead.send(Server.people.set_disabled(dev.id, true)) }
      for name in ["Dev Patel", "dev  patel", "DevPatel", "D\u{200b}ev Patel"] {
        expect is_refused_as_a_twin(lead, name, "new@example.com")
      }
    }

    wait(1m)
    expect since.outgoing_calls("MAIL").is_empty()
    expect not lead.send(Server.people.list()).any(it => it.is_invited)
  })
}

test "an invitation holds its name for its address, until it's withdrawn" with scenarios {
  play(() => {
    load_sample()
    (lead, name) = (as_character(:ines), "Dev Patel (nights)")
    for _ in 0..2 {
      lead.send(Server.people.invite(name, "nights@example.com", :driver))
    }

    expect is_refused_as_a_twin(lead, name, "other@example.com")

    // Being refused another's name leaves them their own.
    expect is_refused_as_a_twin(lead, "Dev Patel", "nights@example.com")
    expect is_refused_as_a_twin(lead, name, "other@example.com")

    lead.send(Server.people.withdraw(id_of(lead, "nights")))
    lead.send(Server.people.invite(name, "other@example.com", :driver))
  })
}

test "if three people invite one name at once, only one gets it" with scenarios {
  play(() => {
    staff = [invited("Ines", :lead).0, invited("Ada", :lead).0, signed_in("admin")]
    simulate(only: [], () => {
      statuses = tasks.map_index(3, i => {
        staff[i].post_call(Server.people.invite("Dev", "dev{i}@example.com", :driver)).status()
      })

      expect statuses.sorted() == [200, 400, 400]
      expect staff[0].send(Server.people.list()).count(it => it.is_invited) == 1
    })
  })
}

test "the form says how to invite a second Dev" with scenarios, test_tabs {
  play(() => {
    _ = invited("Dev")
    tab = invited("Ines", :lead).0.open_tab("/people")
    tab.click("Invite someone")
    tab.type("Their name", "Dev")
    tab.type("Their email", "nights@example.com")
    tab.click("Invite")
    expect tab.has_text(css("dialog"), "Add something that tells them apart")
    tab.type("Their name", "Dev (nights)")
    tab.click("Invite")
    expect tab.count(css("dialog")) == 0 and tab.is_visible("Dev (nights)")
  })
}
