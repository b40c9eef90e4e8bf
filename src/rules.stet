// What every transaction has to obey, whichever mutation or job made it. state.stet applies these.
import server/saved_state { Tx }
import ./roles
import ./state { State }

// Anyone else can only rename themselves, or accept their own invitation.
pub fn leads_run_the_rota(before: State, after: State, tx: Tx) -> Bool {
  roles.is_lead(tx.role) or after.teammates.all_changes(before.teammates, (id, was, now) => {
    teammate = now else return false
    id == tx.user_id
      and teammate.is_on_rota == (was?.is_on_rota else false)
      and teammate.has_left == (was?.has_left else false)
  })
}
