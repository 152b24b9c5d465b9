import tasks
import test_tabs { css }
import server/scenarios { TestClient, anonymous, checkpoint }
import ./account { Me }
import ./main { play }
import ./people
import ./reset
import ./users { id_of, invited, mailed_code, renaming, signed_in }

test "a lead invites another, makes them an engineer, and disables them" with scenarios, test_tabs {
  play(() => {
    (office, since) = (signed_in("lead").open_tab("/account"), checkpoint())
    office.click("People")
    office.type("Their name", "ann")
    office.type("Their email", "ann@example.com")
    office.type("Their role", "Operations lead")
    office.click("Invite")
    anonymous().send(Server.reset.set_password(mailed_code("ann", since), "a-password"))

    ann = signed_in("ann")
    expect ann.send(Server.people.list()).size == 2
    office.click("Change ann@example.com")
    office.click("Make engineer")
    expect ann.send(Server.people.list()) fails e and e.kind is :forbidden
    office.click("Change ann@example.com")
    office.click("Disable")
    expect ann.send(Server.people.list()) fails e and e.kind is :signed_out
  })
}

test "nobody but a lead can invite someone, give a role or disable an account" with scenarios {
  play(() => {
    ((ann, ann_id), (_, bo_id)) =
      (invited("ann", each(:observer, :engineer)), invited("bo", :observer))
    inviting = Server.people.invite("cy", "cy@example.com", :observer)
    expect ann.send(inviting) fails e and e.kind is :forbidden
    expect ann.send(Server.people.set_role(ann_id, :lead)) fails e and e.kind is :forbidden
    expect ann.send(Server.people.set_disabled(bo_id, true)) fails e and e.kind is :forbidden
  })
}

test "a lead can disable another, even the first, but not themselves" with scenarios {
  play(() => {
    ((ann, ann_id), first) = (invited("ann", :lead), signed_in("lead"))
    ann.send(Server.people.set_disabled(id_of(ann, "lead"), true))
    expect first.send(Server.people.list()) fails e and e.kind is :signed_out
    expect ann.send(Server.people.set_disabled(ann_id, true)) fails e and e.kind is :forbidden
  })
}

fn names_listed(lead: TestClient) -> List<Text> {
  lead.send(Server.people.list()).map(person => person.name).sorted()
}

test "a lead changes their own name or anyone's, under People" with scenarios, test_tabs {
  play(() => {
    ((ann, _), lead) = (invited("ann"), signed_in("lead"))
    tab = lead.open_tab("/people")
    for (account, name) in [("ann", "Ann Lee"), ("lead", "Priya Nair")] {
      tab.click("Change {account}@example.com")
      expect tab.is_visible("Disable") == (account == "ann")
      tab.click("Change name")
      tab.type("New name", name)
      tab.click("Save")
      expect not tab.is_visible("New name")
    }

    expect lead.send(Server.account.me()) == Me { name: "Priya Nair", role: :lead }
    expect ann.send(Server.account.me()).name == "Ann Lee"
  })
}

test "an engineer or an observer can't change a name, even their own" with scenarios, test_tabs {
  play(() => {
    (ann, _) = invited("ann", each(:engineer, :observer))
    expect ann.send(renaming(each("ann", "lead"), "L\u{435}ad")) fails e and e.kind is :forbidden
    expect names_listed(signed_in("lead")) == ["Lead", "ann"]
    tab = ann.open_tab("/account")
    expect tab.count(css("input")) == tab.count(css("input[type=password]"))
  })
}

test "nobody can be given a colleague's name" with scenarios {
  play(() => {
    (_, _, lead) = (invited("ann"), invited("bo"), signed_in("lead"))
    expect lead.send(renaming("ann", "Bo")) fails e and e.kind is :invalid
    expect lead.send(renaming("ann", "Ann")) == "Ann"
  })
}

// In a browser, the first two look just like "Lead", and the last looks like nothing at all.
test "an engineer can't be made to sign the log as the lead, or as nobody" with scenarios {
  play(() => {
    _ = invited("ann")
    disguise: Text = each("Lead\u{2800}", "\u{202e}daeL\u{202c}", "\u{ad}")
    expect signed_in("lead").send(renaming("ann", disguise)) fails e and e.kind is :invalid
  })
}

test "a change of name is refused from a screen that's out of date" with scenarios {
  play(() => {
    lead = signed_in("lead")
    lead.send(Server.people.invite("ann", "ann@example.com", :engineer))
    stale = renaming("ann", "Annie")
    _ = lead.send(renaming("ann", "Ann Lee"))
    expect lead.send(stale) fails e and e.code == "changed_elsewhere"
    lead.send(Server.people.withdraw(id_of(lead, "ann")))
    expect lead.send(stale) fails e and e.kind is :not_found
  })
}

test "a lead can't invite a second Ann, even if the first has left" with scenarios {
  play(() => {
    ((_, ann_id), lead) = (invited("ann"), signed_in("lead"))
    lead.send(Server.people.set_disabled(ann_id, each(false, true)))
    expect lead.send(Server.people.invite("Ann ", "amy@example.com", :engineer)) fails e
      and e.message == "Someone else has that name, and the log couldn't tell the two apart."
    expect names_listed(lead) == ["Lead", "ann"]
  })
}

test "an invitation can be sent again, and withdrawing it frees its name" with scenarios {
  play(() => {
    lead = signed_in("lead")
    for _ in 0..2 {
      lead.send(Server.people.invite("Ann", "ann@example.com", :engineer))
    }

    lead.send(Server.people.withdraw(id_of(lead, "ann")))
    lead.send(Server.people.invite("Ann", "amy@example.com", :engineer))
    expect names_listed(lead) == ["Ann", "Lead"]
  })
}

test "a lead who is added by a new ADMIN_EMAIL gets a name of their own" with scenarios {
  play(() => {
    signed_in("lead").send(Server.people.invite("lead2", "ann@example.com", :engineer))
    scenarios.start(["ADMIN_EMAIL=relief@example.com"])
    expect names_listed(signed_in("relief")) == ["Lead", "Lead 3", "lead2"]
  })
}

test "an invitation and a change of name race for one name, and just one gets it" with scenarios {
  play(() => {
    (lead, (bo, _)) = (signed_in("lead"), invited("bo", :lead))
    bo_to_ann = renaming("bo", "Ann")
    replies = simulate(only: [], () => tasks.map_index(2, i => {
      if i == 0 {
        lead.post_call(Server.people.invite("Ann", "ann@example.com", :engineer))
      } else {
        bo.post_call(bo_to_ann)
      }
    }))

    expect replies.map(reply => reply.status()).sorted() == [200, 400]
    expect names_listed(lead).count(name => name == "Ann") == 1
  })
}

test "two leads demote or disable each other at once, and one of them is left" with scenarios {
  play(() => {
    (leads, is_disabling) = ([signed_in("lead"), invited("ann", :lead).0], each(false, true))
    others = [id_of(leads[0], "ann"), id_of(leads[0], "lead")]
    _ = simulate(only: [], () => tasks.map_index(2, i => {
      if is_disabling {
        leads[i].post_call(Server.people.set_disabled(others[i], true))
      } else {
        leads[i].post_call(Server.people.set_role(others[i], :observer))
      }
    }))

    expect leads.count(lead => lead.post_call(Server.people.list()).status() == 200) == 1
  })
}
