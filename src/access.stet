// Who may do what. Queries and mutations get their rows from these functions, and don't test the
// user themselves. What's only for leads takes a `Staff`, which nobody else can get.
import calls
import server/backend { Staff, User }
import ./state { State }
import ./teammate { Teammate }

pub fn own_teammate(db: State, user: User) -> Teammate {
  db.teammates.get(user.id) else panic("every account is saved with its teammate")
}

pub fn teammate(db: State, _lead: Staff, id: Str) -> Teammate {
  db.teammates.get(id) else fail calls.not_found("That person isn't on the team.")
}
