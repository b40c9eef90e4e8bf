// How scenes read the mail that people have been sent.
import server/scenarios { Checkpoint, becomes_true, last_as_reply }

// The first line of each mail to this person.
pub fn mail_to(name: Str, since: Checkpoint) -> List<Text> {
  since.outgoing_calls("MAIL {name}@example.com").map(it => Text(it.body.lines()[0]))
}

// What this person has been mailed about reviews that were taken from them, as in "#3 absence".
pub fn takings_mailed_to(name: Str, since: Checkpoint) -> List<Text> {
  mails = since.outgoing_calls("MAIL {name}@example.com").map(it => it.body.lines())
  takings = mails.filter_map(lines => {
    cause = try lines[0].strip_suffix(" took this review from you, so you needn't go on with it.")
    some("#{try (try lines.last()).cut_last('/').1} {cause}")
  })

  takings.sorted()
}

// Returns the code in the newest mail to them, which starts with a link that ends in it.
pub fn mailed_code(name: Str, since: Checkpoint) -> Text {
  to_them: Text = "MAIL {name.lower_ascii()}@example.com"
  expect becomes_true(20s, () => not since.outgoing_calls(to_them).is_empty())
  line = copy last_as_reply(since.outgoing_calls(to_them)).body.lines()[0]
  Text(line.cut('#').1 else panic("that mail has no code"))
}
