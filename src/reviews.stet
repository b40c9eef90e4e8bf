// What authors, reviewers and leads do to a change.
import calls { Seen }
import server/backend { Tx, User }
import ../share/sizes { ChangeSize }
import ./access
import ./calendar
import ./change { Asking, Change, Happening, Link, Reason, Title }
import ./dealing
import ./dealing_promises
import ./ledger
import ./moves
import ./pauses
import ./promises
import ./state { State }
import ./summary { Ticket }

// `reviewer` is a name, or none if the change has to wait.
pub data Dealt { id: Int, reviewer: Text? }

fn Dealt.new(db: State, id: Int) -> Dealt {
  Dealt { id, reviewer: db.changes.get(id)?.turn.map(turn => db.name_of(turn.reviewer_id)) }
}

// This takes nothing that names a reviewer. Transactions run one at a time, so of two changes that
// arrive together, the second is dealt from the totals that the first has left.
export mutation enter(
  edit db: State,
  edit tx: Tx,
  title: Title,
  link: Link?,
  size: ChangeSize,
) -> Dealt {
  if link is some(address) { refuse_duplicate(db, address) }
  id = db.changes.size() + 1
  db.changes.insert(id, Change { author_id: tx.user_id, title, link, size, entered_at: tx.now })
  dealing.settle(edit db, tx.now)
  Dealt(db, id)
}

// This catches a change that's entered twice by mistake. It's easy to get around on purpose.
fn refuse_duplicate(db: State, link: Str) {
  for (id, change) in db.changes.all_by(it => it.open).to_list() {
    if change.link == link {
      fail calls.invalid("That's already open, as #{id}.", field: "link")
    }
  }
}

// A change can't be edited, so there's nothing about it that the reviewer could have missed.
export mutation finish(user: User, edit db: State, edit tx: Tx, id: Int) {
  change = access.change_for(db, user, id, :finish)
  close(edit db, id, change, Change { ..change, status: :finished }, :finished, tx.now)
}

// `seen` keeps a lead from taking the review away from someone other than whom they meant.
export mutation hand_back(
  user: User,
  edit db: State,
  edit tx: Tx,
  seen: Seen<Ticket>,
  reason: Reason,
  should_pause: Bool = false,
) -> Dealt {
  id = seen.value.id
  change = access.change_for(db, user, id, :hand_back)
  seen.check_unchanged(Ticket(id, change), message: "This review has just been dealt again.")
  today = calendar.day_at(db.zone, tx.now)
  if should_pause {
    if not access.may_pause_with(user, change) {
      fail calls.forbidden("You can only pause yourself.")
    }

    pauses.begin(edit db, tx.user_id, today)
  }

  moves.move_on(edit db, id, change, :handed_back(user.id, reason), tx.now, today)
  proof dealing_promises.hand_back_brings_no_deal(old db, db, id, change, today)
  dealing.settle(edit db, tx.now)
  Dealt(db, id)
}

// Lifts one person's hand-back. The change only waits because nobody else can take it, so the usual
// deal gives it to them if they can.
export mutation ask_again(
  user: User,
  edit db: State,
  edit tx: Tx,
  id: Int,
  person_id: Text,
) -> Dealt {
  claim succeeds
    == (old db.changes.row(id) is some(it)
      and it.status is :waiting
      and it.handed_back_by.has(person_id)
      and user.role > 0
      and it.author_id != user.id)

  // No other hand-back is lifted, from this change or any other.
  claim if succeeds {
    every other_id: Int {
      every person: Text {
        is_chosen = other_id == id and person == person_id
        promises.is_ruled_out(db, other_id, person)
          == (promises.is_ruled_out(old db, other_id, person) and not is_chosen)
      }
    }
  }

  // `State.rules` requires this of every save. It's only claimed here too to steady that proof,
  // which is otherwise near the prover's limit for this mutation.
  claim if succeeds {
    today = calendar.day_at(db.zone, tx.now)
    promises.is_all_settled(db, today) and dealing_promises.has_delayed_fairly(old db, db, today)
  }

  change = access.change_for(db, user, id, :ask_again)
  if not change.handed_back_by.has(person_id) {
    fail calls.invalid("That person isn't ruled out by a hand-back.")
  }

  handed_back_by = change.handed_back_by.filter(it => it != person_id)
  ledger.save(edit db, id, Change { ..change, handed_back_by })
  db.record(id, tx.now, :asked_again(Asking { person_id, by_id: user.id }))
  dealing.settle(edit db, tx.now)
  Dealt(db, id)
}

// This takes back the change's shares and its credit, so entering it again at once gives the same
// reviewer. Any deal in between can change that.
export mutation withdraw(user: User, edit db: State, edit tx: Tx, id: Int) {
  change = access.change_for(db, user, id, :withdraw)
  ledger.take_back_divisions(edit db, id)
  ledger.take_back_excusals(edit db, id)
  withdrawn = Change { ..change, status: :withdrawn, turn: none }
  close(edit db, id, change, withdrawn, :withdrawn(user.id), tx.now)
}

// Closing a delayed change leaves its reviewer room for another.
fn close(edit db: State, id: Int, was: Change, closed: Change, what: Happening, now: Moment) {
  proved require closed.turn is none or closed.turn == db.changes.row(id)?.turn

  ledger.save(edit db, id, closed)
  db.record(id, now, what)
  if was.delayed_with() is not none { dealing.settle(edit db, now) }

  // These are only here to steady the proofs of `State.rules`. Either no other change was touched,
  // or they've all been settled.
  prove if was.delayed_with() is none { db.changes.differs_only_at(old db.changes, id) }
  prove if was.delayed_with() is not none {
    promises.is_all_settled(db, calendar.day_at(db.zone, now))
  }
}
