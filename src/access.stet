// Who may do what. Queries and mutations get their rows from these functions, and don't test the
// user themselves. What's only for leads takes a `Staff`, which nobody else can get.
import calls
import server/backend { Staff, User }
import server/private_rows { Private }
import ./absences { Absence, Details }
import ./change { Change }
import ./roles
import ./state { State }
import ./teammate { Note, Teammate }

pub fn own_teammate(db: State, user: User) -> Teammate {
  db.teammates.get(user.id) else panic("every account is saved with its teammate")
}

pub fn teammate(db: State, _lead: Staff, id: Str) -> Teammate {
  db.teammates.get(id) else fail calls.not_found("That person isn't on the team.")
}

// Its note is blank unless `user` may read it.
pub fn absence(db: State, user: User, person_id: Str, id: Str) -> Absence {
  period =
    db.absences.get((person_id, id)) else fail calls.not_found("That absence has been removed.")
  var details = Details { first: period.first, last: period.last }
  if db.absence_notes.get(id) is some(stored) and read_note(user, stored) is some(note) {
    details.note = note
  }

  Absence { id, person_id, details }
}

pub fn read_note(user: User, stored: Private<Note>) -> read Note? {
  from stored

  claim if result is not none {
    stored.owner == user.id or user.role >= roles.Role.lead.rank()
  }

  if stored.owner != user.id and not roles.is_lead(user.role) { return none }
  stored.read(private_rows.read_as(stored.owner))
}

// Other people's standings say who is next, which would help an author to pick their moment.
pub fn may_see_standings(user: User) -> Bool { roles.is_lead(user.role) }

pub type Action = finish | hand_back | withdraw | ask_again
type Part = author | reviewer | onlooker

// Returns why `user` may not do this, or none if they may. The page is sent the same answers, so it
// offers only what the server would allow.
pub fn refusal(user: User, change: Change, action: Action) -> Str? {
  if change.status is :finished { return "This review has already been finished." }
  if change.status is :withdrawn { return "This change has been withdrawn." }
  is_waiting = change.status is :waiting
  if is_waiting and action is (:finish | :hand_back) {
    return "This change is waiting for a reviewer."
  }

  (part, is_lead) = (part_in(user, change), roles.is_lead(user.role))
  if not is_waiting { return refusal_in_review(action, part, is_lead) }
  if action is :ask_again { return refusal_to_ask_again(part, is_lead) }
  if part is :author or is_lead { return none }
  "Only its author or a lead can withdraw a change that's waiting."
}

// Whom `user` should ask to withdraw this change, if it's theirs and they can't.
pub fn whom_to_ask(db: State, user: User, change: Change) -> Text? {
  if change.status is not :in_review or part_in(user, change) is not :author { return none }
  lead = if roles.is_lead(user.role) { "another lead" } else { "a lead" }
  "{db.name_of(try change.reviewer_id())} or {lead}"
}

// Who can ask someone again for this change, if it's waiting and `user` can't.
pub fn who_can_ask_again(user: User, change: Change) -> Text? {
  if change.status is not :waiting or refusal(user, change, :ask_again) is none { return none }
  if roles.is_lead(user.role) { "Another lead" } else { "A lead" }
}

// A lead who hands a review back for someone else pauses nobody.
pub fn may_pause_with(user: User, change: Change) -> Bool { part_in(user, change) is :reviewer }

fn part_in(user: User, change: Change) -> Part {
  if change.author_id == user.id { return :author }
  if change.reviewer_id() == user.id { :reviewer } else { :onlooker }
}

// The first row that matches wins.
table refusal_in_review(action: Action, part: Part, is_lead: Bool) -> Str? {
  :ask_again              | _         | _     => "This change isn't waiting, since it has a reviewer."
  :hand_back              | :author   | _     => "An author can't change who reviews their change."
  :withdraw               | :author   | true  => "Ask its reviewer or another lead to withdraw it."
  :withdraw               | :author   | false => "Ask its reviewer or a lead to withdraw it."
  _                       | :reviewer | _     => none
  :hand_back or :withdraw | _         | true  => none
  _                       | _         | _     => "This review isn't with you."
}

// An author who could pick whom to ask would be naming their reviewer.
table refusal_to_ask_again(part: Part, is_lead: Bool) -> Str? {
  _       | false => "Only a lead can ask someone again."
  :author | true  => "An author can't choose who reviews their change, so another lead has to ask."
  _       | true  => none
}

// Every teammate may read every change.
pub fn change_to_read(db: State, _user: User, id: Int) -> Change {
  db.changes.get(id) else fail calls.not_found("There's no such change.")
}

pub fn change_for(db: State, user: User, id: Int, action: Action) -> Change {
  // The rules on saved data would be kept by refusing everyone, so this says who gets through too.
  claim succeeds == (db.changes.row(id) is some(it) and is_allowed(user, it, action))

  change = change_to_read(db, user, id)
  if refusal(user, change, action) is some(reason) { fail calls.forbidden(reason) }
  change
}

spec fn is_allowed(user: User, change: Change, action: Action) -> Bool {
  (is_author, is_lead) = (change.author_id == user.id, user.role > 0)
  is_reviewer = change.turn?.reviewer_id == user.id
  match action {
    :finish => change.status is :in_review and is_reviewer and not is_author
    :hand_back => change.status is :in_review and (is_reviewer or is_lead) and not is_author
    :withdraw if change.status is :waiting => is_author or is_lead
    :withdraw => change.status is :in_review and (is_reviewer or is_lead) and not is_author
    :ask_again => change.status is :waiting and is_lead and not is_author
  }
}
