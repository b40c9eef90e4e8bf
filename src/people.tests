import server/scenarios
import ./main { play }
import ./people
import ./team { away, new_team }
import ./users { id_of, invited, signed_in }
import ./whereabouts

with scenarios

test "a lead can't give a role, or change their equals or an admin" {
  play(() => {
    ((ann, _), _) = (invited("ann", :lead), invited("bo", :lead))
    inviting = Server.people.invite("cy", "cy@example.com", :lead)
    expect ann.send(inviting) fails e and e.kind is :forbidden
    for person in ann.send(Server.people.list()) {
      expect ann.send(Server.people.set_disabled(person.id, true)) fails e and e.kind is :forbidden
    }
  })
}

test "an admin can disable another, even the first, but not themselves" {
  play(() => {
    ((ann, ann_id), first) = (invited("ann", :admin), signed_in("admin"))
    ann.send(Server.people.set_disabled(id_of(ann, "admin"), true))
    expect first.send(Server.people.list()) fails e and e.kind is :signed_out
    expect ann.send(Server.people.set_disabled(ann_id, true)) fails e and e.kind is :forbidden
  })
}

test "withdrawing an invitation removes that person's absences, and nobody else's" {
  play(() => {
    team = new_team()
    team.lead.send(Server.people.invite("di", "di@example.com", :member))
    di_id = id_of(team.lead, "di")
    for day in [1, 8] { _ = away(team, di_id, day, day) }
    kept = away(team, team.bo_id, 1, 1)
    team.lead.send(Server.people.withdraw(di_id))
    expect team.lead.send(Server.whereabouts.everyone()).absences.map(it => it.absence) == [kept]
  })
}

// The rules let a lead remove or reset any teammate's row, so only the accounts refuse these.
test "someone who has accepted can't be invited again, or have their invitation withdrawn" {
  play(() => {
    team = new_team()
    if each(true, false) { team.lead.send(Server.people.set_disabled(team.bo_id, true)) }
    before = team.lead.send(Server.people.list())
    inviting = Server.people.invite("bo", each("bo@example.com", "BO@example.com"), :member)
    for call in [inviting, Server.people.withdraw(team.bo_id)] {
      expect team.lead.post_call(call).status() == 409
    }

    expect team.lead.send(Server.people.list()) == before
  })
}
