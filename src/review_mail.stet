// Tells people by mail when there's news for them, so that nobody has to keep the page open.
import error
import json { Json }
import smtp
import server/jobs
import server/mail
import server/saved_state { Tx }
import ./change { Change, Happening }
import ./mail_settings
import ./state { database, State }

// `withdrawn` is for a change's reviewer, and `yours_withdrawn` for its author.
type News = dealt | finished | withdrawn | yours_withdrawn(by_id: Text) | taken(Taking)

// Where it is in the change's history, and who handed it back, or none if an absence took it.
data Taking { position: Int, by_id: Text? }

table News.subject(self) -> Str {
  :dealt                            => "Your turn"
  :finished                         => "Reviewed"
  :withdrawn or :yours_withdrawn(_) => "Withdrawn"
  :taken(_)                         => "No longer yours"
}

fn News.body(self, db: State) -> Text {
  match self {
    :dealt => "It's your turn to review this change."
    :finished => "The review of your change is finished."
    :withdrawn => "This change has been withdrawn, so you needn't review it."
    :yours_withdrawn(by_id) => "Your change has been withdrawn by {db.name_of(by_id)}."
    :taken(taking) => {
      cause = taking.by_id.map(id => "A hand-back by {db.name_of(id)}") else "An absence"
      "{cause} took this review from you, so you needn't go on with it."
    }
  }
}

data Notice { change_id: Int, person_id: Text, news: News }

News is Json { is_saved = true }
Taking is Json { is_saved = true }
Notice is Json { is_saved = true }

data Notices {}

Notices is jobs.Queue {
  name = "review notices"
  Value = Notice
}

// This is part of every transaction, so a notice is saved together with what it's about.
pub fn queue_notices(before: State, after: State, edit tx: Tx) {
  _ = after.changes.all_changes(before.changes, (id, was, now) => {
    change = now else return true
    for (person_id, news) in news_of(was, change, tx.user_id) {
      Notices {}.add(edit tx, person_id, Notice { change_id: id, person_id, news })
    }

    true
  })

  _ = after.history.all_changes(before.history, ((change_id, position), _, now) => {
    event = now else return true
    (person_id, by_id) = taken_from(event.what) else return true
    news: News = :taken(Taking { position, by_id })
    Notices {}.add(edit tx, person_id, Notice { change_id, person_id, news })
    true
  })
}

// Whose review this took, if they're to be told, and who handed it back for them.
fn taken_from(what: Happening) -> (Text, Text?)? {
  match what {
    :reviewer_away(id) => (id, none)
    :handed_back(it) if it.by_id != it.reviewer_id => (it.reviewer_id, it.by_id)
    else => none
  }
}

// Who is told what, when `by_id` has edited a change.
fn news_of(was: Change?, change: Change, by_id: Str) -> List<(Text, News)> {
  var told = List<(Text, News)>()
  match change.status {
    :waiting => {}
    :in_review => if change.reviewer_id() is some(id) { told.push((id, :dealt)) }
    :finished => told.push((change.author_id, :finished))
    :withdrawn => {
      told.push((change.author_id, :yours_withdrawn(by_id)))
      if was?.turn is some(turn) { told.push((turn.reviewer_id, :withdrawn)) }
      told.retain(((id, _)) => id != by_id)
    }
  }

  told
}

// Sends the notices until the server stops.
pub fn send_notices() { Notices {}.run_calls(database, :one_peer, send) }

// If this fails, it's called again later.
fn send(job: jobs.Job<Notice>) {
  Notice { change_id, person_id, news } = job.value
  change = database.state().changes.get(change_id) else panic("a change is never removed")
  member = database.members().get(person_id) else return
  is_on_their_desk = change.is_open() and change.reviewer_id() == person_id
  if member.disabled or (news is :dealt and not is_on_their_desk) { return }
  if news is :taken(it) and has_come_back(database.state(), change_id, person_id, it) { return }

  mailer = mail_settings.mailer()
  address =
    smtp.Address.parse_international(member.name) else fail jobs.give_up(error.other("bad address"))
  link: Href = "{mail_settings.site_url()}/changes/{change_id}"
  message = smtp.Mail {
    sender: smtp.Mailbox { name: "Fair Review Turns", address: mailer.sender },
    to: [smtp.Mailbox { name: "", address }],
    subject: "{news.subject()}: {change.size.name} change #{change_id}",
    text: "{news.body(database.state())}\n\n{change.title}\n{link}\n",
  }

  with mail.Transport = mailer.relay {
    jobs.require_sent(mail.try_send(job.idempotency_key, message))
  }
}

// If it has come back and been taken once more, that has a notice of its own.
fn has_come_back(db: State, change_id: Int, person_id: Str, taking: Taking) -> Bool {
  later = db.history.all().under(change_id).after((change_id, taking.position)).values()
  later.any(
    it => it.what is :dealt(line) | :dealt_while_winding_down(line) and line[0].id == person_id
  )
}
