import server/access_test { Customer }
import server/scenarios { TestClient, anonymous }
import server/two_worlds
import ./absences { Details }
import ./main { play }
import ./people
import ./reviews
import ./team { ask_again, enter, hand_back, in_march, move_to, new_team, reviewing }
import ./users { invited, signed_in }

// This finds each export by itself, and fails if a visitor, a lower role or someone who has left
// can use what isn't theirs to. Everyone is on one team and works on the same changes.
test "each route refuses those whom it isn't for" with scenarios {
  set_time_limit(5m)
  access_test.run(play, set_up_users, [:shared("/*")])
}

// The test above lets a `:shared` route send anything. This one plays a scene twice, changing only
// a secret, and fails if any route then sends an outsider something different.
test "only a lead can tell what a member's email address is" with scenarios {
  set_time_limit(5m)
  two_worlds.run(play, worlds => {
    (admin, (bo, _)) = (signed_in("admin"), invited("bo"))
    _ = worlds.secretly_either(
      owner: admin,
      outsiders: [bo, anonymous()],
      () => admin.post_call(Server.people.invite("Ann", "ann@example.com", :member)),
      () => admin.post_call(Server.people.invite("Ann", "amy@example.com", :member)),
    )
    try_setting_zone(bo)
  })
}

test "a teammate can't tell why someone else is away" with scenarios {
  set_time_limit(5m)
  two_worlds.run(play, worlds => {
    team = new_team()
    (ill, skiing) =
      (Details { ..in_march(1, 5), note: "Surgery" }, Details { ..in_march(1, 5), note: "Skiing" })
    _ = worlds.secretly_either(
      owner: team.lead,
      outsiders: [team.ann, anonymous()],
      () => team.lead.post_call(Server.absences.record(team.bo_id, ill)),
      () => team.lead.post_call(Server.absences.record(team.bo_id, skiing)),
    )
    try_setting_zone(team.ann)
  })
}

// Those tests can't make up this call's arguments by themselves.
fn try_setting_zone(outsider: TestClient) {
  for caller in [outsider, anonymous()] { _ = caller.post_call(move_to("Asia/Tokyo")) }
}

// List what a lower role may use after `except`, so that a route that's added later is refused too.
const only_for_admins = """
  /_calls/people/* except /_calls/people/list /_calls/people/invite /_calls/people/withdraw
  /_calls/people/set_disabled /_calls/people/set_on_rota /_calls/people/set_week
  """

const only_for_the_team = """
  /_calls/* except /_calls/account/sign_in /_calls/reset/* /_calls/sign_out
  """

// This is called for each of two users, on one server. If the test can't make an export work, it
// prints a line to add here, and a release waits for that.
fn set_up_users(name: Str) -> Customer {
  admin = signed_in("admin")
  ((user, user_id), (signed_out, signed_out_id)) = (invited(name), invited("old-{name}"))
  expect signed_out.post("/_calls/sign_out", "").status() == 204
  ((lead, lead_id), (leaver, leaver_id)) =
    (invited("lead-{name}", :lead), invited("left-{name}", :lead))
  admin.send(Server.people.set_disabled(leaver_id, true))

  // The test can't find a review to finish or a person to ask again by itself, so this does both.
  for other in [signed_out_id, lead_id] { admin.send(Server.people.set_on_rota(other, false)) }
  _ = enter(admin, :large)
  id = reviewing(user)[0]
  _ = hand_back(user, id)
  _ = ask_again(lead, id, user_id)
  user.send(Server.reviews.finish(id))
  admin.send(Server.people.set_on_rota(user_id, false))

  Customer {
    people: [user],
    staff: [copy admin, copy lead],  // They may see every user's data.
    staff_only: [
      "/_calls/people/*", "/_calls/absences/*", "/_calls/fairness/*", "/_calls/reviews/ask_again",
    ],
    refused: [
      (signed_out, only_for_the_team),
      (leaver, only_for_the_team),
      (lead, only_for_admins),
    ],
  }
}
