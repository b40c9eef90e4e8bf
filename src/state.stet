// What the server saves. Rows are held in memory, and each transaction is synced to a log on disk
// before the reply is sent.
import server/members
import server/saved_state
import server/store
import ./roles { Role }
import ./rules
import ./teammate { Teammate }

pub type State {
  pub teammates: store.Table<Text, Teammate> = store.Table(),  // by account id
}

pub State is store.Tables

pub const database = saved_state.Database<State>.new()

// Users sign in with an email address that they've shown is theirs. Their session is in a cookie.
pub const store_options: saved_state.Options = saved_state.Options {
  members: members.Options {
    token_transport: :cookie,
    names: :confirmed_emails,
    top_role: Role.admin.rank(),  // This lets one admin remove another who has left.
  },
}

pub State is saved_state.Stored {
  keeps_members = true
  keeps_jobs = true
  staff_role = Role.lead.rank()  // The lowest rank for an export that takes `Staff`.

  // This runs after every transaction, and nothing is saved if a rule is broken. Each `proved
  // require` has `stet prove` show that no mutation or job can break that rule.
  fn rules(before: State, after: State, edit tx: saved_state.Tx) {
    State { teammates: _ } = after  // A new table won't compile until it's listed here.

    rota =
      tx.keeps_rule("only a lead changes the rota", rules.leads_run_the_rota(before, after, tx))
    proved require rota
  }
}

pub fn State.name_of(self, id: Str) -> Text { @teammates.get(id)?.name else "" }
