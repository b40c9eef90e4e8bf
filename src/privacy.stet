// Proves that no query tells a teammate anything about why someone else is away. Nothing calls this
// code. `Asked` has to list each query that a teammate may call.
import extra/data_table { Query }
import server/backend { Now, User }
import server/private_rows { Private }
import ./account
import ./archive
import ./desk
import ./state { State }
import ./story
import ./teammate { Note }
import ./whereabouts

pub type Asked = me | desk | story(change_id: Int) | search(Query) | whereabouts

// Replacing a note changes no reply and no refusal, except to a lead or the person who is away.
pub fn hidden_note_changes_no_reply(
  edit db: State,
  user: User,
  now: Now,
  asked: Asked,
  absence_id: Str,
  other_note: Note,
) -> ProofOnly<Bool> fails nothing {
  claim result

  stored = db.absence_notes.get(absence_id) else return proof_only(true)
  if stored.owner == user.id or user.role > 0 { return proof_only(true) }
  original = copy db
  db.absence_notes.put(absence_id, Private(stored.owner, other_note))
  match asked {
    :me => agree(original, db, it => account.me(user, it))
    :desk => agree(original, db, it => desk.mine(user, it, now))
    :story(id) => agree(original, db, it => story.of_change(user, it, now, id))
    :search(query) => agree(original, db, it => archive.search(user, it, query))
    :whereabouts => agree(original, db, it => whereabouts.everyone(user, it, now))
  }
}

fn agree<T, E>(one: State, other: State, ask: fn(State) -> T fails E) -> ProofOnly<Bool> {
  first = outcome(() => ask(one))
  second = outcome(() => ask(other))
  proof_only(identical(first, second))
}

type Outcome<T, E> = replied(T) | refused(E)

fn outcome<T, E>(ask: fn() -> T fails E) -> Outcome<T, E> {
  :replied(ask() catch refusal { return :refused(refusal) })
}
