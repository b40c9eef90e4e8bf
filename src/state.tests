// These tests break each rule on purpose. The mutations never do, so nothing else would notice if a
// rule were weakened or removed.

fn sample_state() -> State {
  var db = State {}
  for id in ["ann", "bo", "cy", "lea"] {
    db.teammates.insert(id, Teammate { name: id, invited_at: Moment.epoch(), is_on_rota: true })
  }

  db
}

// Returns the name of the rule that this edit breaks, if any. Lea is the lead.
fn broken_by(user_id: Str, make_edit: fn(edit State)) -> Text? {
  before = sample_state()
  role: Role = if user_id == "lea" { :lead } else { :member }
  var after = copy before, tx = saved_state.fake_tx(user_id, Moment.epoch(), role.rank())
  make_edit(edit after)
  saved_state.run_rules(before, after, edit tx)
  tx.broken_rule.map(rule => "{rule.text()}")
}

fn set_on_rota(edit db: State, id: Str, is_on_rota: Bool) {
  _ = db.teammates.update(id, it => { it.is_on_rota = is_on_rota })
}

fn rename(edit db: State, id: Str) {
  _ = db.teammates.update(id, it => { it.name = "New" })
}

test "only a lead changes the rota" {
  rule = "only a lead changes the rota"
  expect broken_by("lea", db => set_on_rota(edit db, "bo", false)) is none
  expect broken_by(each("ann", "bo"), db => set_on_rota(edit db, "bo", false)) == rule
  expect broken_by("bo", db => db.teammates.remove("bo")) == rule
  expect broken_by("bo", db => rename(edit db, "bo")) is none
  expect broken_by("ann", db => rename(edit db, "bo")) == rule
}
