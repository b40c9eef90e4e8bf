test "a change from an earlier release is only delayed if it's waiting, and is otherwise as it was" (
  saved: ChangeV1,
) {
  change = Change.upgrade(saved)
  expect change.is_delayed == (saved.status is :waiting) and change.round == 0
  Change { author_id, title, link, size, entered_at, status, turn, handed_back_by, .. } = change
  expect ChangeV1 { author_id, title, link, size, entered_at, status, turn, handed_back_by }
    == saved
}
