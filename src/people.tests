import test_tabs { css, open_tab }
import server/scenarios { TestClient, anonymous, checkpoint, wait }
import ../share/week { Weekday }
import ./inbox { mailed_code }
import ./main { play }
import ./people
import ./reset
import ./team { away, new_team }
import ./users { id_of, invited, signed_in }
import ./whereabouts

test "an admin invites someone as a lead, demotes them, and disables them"
    with scenarios, test_tabs {
  set_time_limit(2m)
  play(() => {
    (office, since) = (signed_in("admin").open_tab("/account"), checkpoint())
    office.click("People")
    office.click("Invite someone")
    office.type("Their name", "ann")
    office.type("Their email", "ann@example.com")
    office.type("Their role", "lead")
    office.click("Invite")
    anonymous().send(Server.reset.set_password(mailed_code("ann", since), "a-password"))

    ann = signed_in("ann")
    expect ann.send(Server.people.list()).size == 2
    wait(3s)
    office.click("Manage ann")
    office.click("Make member")
    expect ann.send(Server.people.list()) fails e and e.kind is :forbidden
    office.click("Manage ann")
    office.click("Disable account")
    office.click("Disable")
    expect ann.send(Server.people.list()) fails e and e.kind is :signed_out
  })
}

test "a lead can't give a role, or change their equals or an admin" with scenarios {
  play(() => {
    ((ann, _), _) = (invited("ann", :lead), invited("bo", :lead))
    inviting = Server.people.invite("cy", "cy@example.com", :lead)
    expect ann.send(inviting) fails e and e.kind is :forbidden
    for person in ann.send(Server.people.list()) {
      expect ann.send(Server.people.set_disabled(person.id, true)) fails e and e.kind is :forbidden
    }
  })
}

test "an admin can disable another, even the first, but not themselves" with scenarios {
  play(() => {
    ((ann, ann_id), first) = (invited("ann", :admin), signed_in("admin"))
    ann.send(Server.people.set_disabled(id_of(ann, "admin"), true))
    expect first.send(Server.people.list()) fails e and e.kind is :signed_out
    expect ann.send(Server.people.set_disabled(ann_id, true)) fails e and e.kind is :forbidden
  })
}

test "a lead takes someone off the rota, which they can't do themselves" with scenarios, test_tabs {
  set_time_limit(2m)
  play(() => {
    (ann, ann_id) = invited("ann")
    expect ann.send(Server.people.set_on_rota(ann_id, false)) fails e and e.kind is :forbidden
    expect not ann.open_tab("/").is_visible("People")

    tab = signed_in("admin").open_tab("/people")
    expect tab.is_checked("ann is on the rota") and not tab.is_checked("Admin is on the rota")
    tab.click("ann is on the rota")
    tab.reload()
    expect not tab.is_checked("ann is on the rota")
  })
}

test "a lead sets a working week, which can't be empty" with scenarios, test_tabs {
  set_time_limit(2m)
  play(() => {
    _ = invited("ann")
    tab = signed_in("admin").open_tab("/people")
    tab.click("ann's week: Every day")
    for day in Weekday.all { tab.click(day.label) }
    tab.click("Save")
    expect tab.has_text(css("dialog form"), "Choose from one to seven days.")
    for day in ["Sunday", "Tuesday"] { tab.click(day) }
    tab.click("Save")
    tab.reload()
    expect tab.is_visible("ann's week: Tue, Sun") and tab.is_visible("Admin's week: Every day")
  })
}

test "the working weeks line up with their heading" with scenarios, test_tabs {
  set_time_limit(2m)
  play(() => {
    _ = invited("ann")
    tab = signed_in("admin").open_tab("/people")
    tab.resize(1400, 800)
    heading = tab.bounding_box(css("th *", text: "Working week"))
    expect tab.bounding_boxes(css(".week > span")).map(it => it.x) == [heading.x, heading.x]
  })
}

test "withdrawing an invitation removes that person's absences, and nobody else's" with scenarios {
  play(() => {
    team = new_team()
    team.lead.send(Server.people.invite("di", "di@example.com", :member))
    di_id = id_of(team.lead, "di")
    for day in [1, 8] { _ = away(team, di_id, day, day) }
    kept = away(team, team.bo_id, 1, 1)
    team.lead.send(Server.people.withdraw(di_id))
    expect team.lead.send(Server.whereabouts.everyone()).absences.map(it => it.absence) == [kept]
  })
}

// The rules let a lead remove or reset any teammate's row, so only the accounts refuse these.
test "someone who has accepted can't be invited again, or have their invitation withdrawn"
    with scenarios {
  play(() => {
    team = new_team()
    if each(true, false) { team.lead.send(Server.people.set_disabled(team.bo_id, true)) }
    before = team.lead.send(Server.people.list())
    inviting = Server.people.invite("bo", each("bo@example.com", "BO@example.com"), :member)
    for call in [inviting, Server.people.withdraw(team.bo_id)] {
      expect team.lead.post_call(call).status() == 409
    }

    expect team.lead.send(Server.people.list()) == before
  })
}
