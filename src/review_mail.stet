// Tells people by mail when there's news for them, so that nobody has to keep the page open.
import error
import json { Json }
import smtp
import server/jobs
import server/mail
import server/saved_state { Tx }
import ./change { Change }
import ./mail_settings
import ./state { database, State }

table News  | subject: Str | body: Str {
  dealt     | "Your turn"  | "It's your turn to review this change."
  finished  | "Reviewed"   | "The review of your change is finished."
  withdrawn | "Withdrawn"  | "This change has been withdrawn, so you needn't review it."
}

data Notice { change_id: Int, person_id: Text, news: News }

News is Json { is_saved = true }
Notice is Json { is_saved = true }

data Notices {}

Notices is jobs.Queue {
  name = "review notices"
  Value = Notice
}

// This is part of every transaction, so a notice is saved together with what it's about.
pub fn queue_notices(before: State, after: State, edit tx: Tx) {
  _ = after.changes.all_changes(before.changes, (id, was, now) => {
    if now is some(change) and notice_for(id, was, change) is some(notice) {
      Notices {}.add(edit tx, notice.person_id, notice)
    }

    true
  })
}

fn notice_for(change_id: Int, was: Change?, change: Change) -> Notice? {
  match change.status {
    :waiting => none
    :in_review => Notice { change_id, person_id: try change.reviewer_id(), news: :dealt }
    :finished => Notice { change_id, person_id: change.author_id, news: :finished }
    :withdrawn => Notice { change_id, person_id: try was?.turn?.reviewer_id, news: :withdrawn }
  }
}

// Sends the notices until the server stops.
pub fn send_notices() { Notices {}.run_calls(database, :one_peer, send) }

// If this fails, it's called again later.
fn send(job: jobs.Job<Notice>) {
  Notice { change_id, person_id, news } = job.value
  change = database.state().changes.get(change_id) else panic("a change is never removed")
  member = database.members().get(person_id) else return
  is_on_their_desk = change.is_open() and change.reviewer_id() == person_id
  if member.disabled or (news is :dealt and not is_on_their_desk) { return }

  mailer = mail_settings.mailer()
  address =
    smtp.Address.parse_international(member.name) else fail jobs.give_up(error.other("bad address"))
  link: Href = "{mail_settings.site_url()}/changes/{change_id}"
  message = smtp.Mail {
    sender: smtp.Mailbox { name: "Fair Review Turns", address: mailer.sender },
    to: [smtp.Mailbox { name: "", address }],
    subject: "{news.subject}: {change.size.name} change #{change_id}",
    text: "{news.body}\n\n{change.title}\n{link}\n",
  }

  with mail.Transport = mailer.relay {
    jobs.require_sent(mail.try_send(job.idempotency_key, message))
  }
}
