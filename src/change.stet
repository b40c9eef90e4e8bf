// A change that needs review, the shares that it's divided into, and its history.
import bytes { Bytes }
import time { Date }
import server/store
import ../share/sizes { ChangeSize }
import ./fair { Candidate }

pub type Title = Text
  where not it.is_blank() and it.char_count() <= 200, "Enter a title of up to 200 characters."

pub type Link = Text
  where (it.starts_with("https://") or it.starts_with("http://")) and it.size <= 2_000,
    "Enter a link that starts with https://, or leave this blank."

pub type Reason = Text
  where not it.is_blank() and it.char_count() <= 500, "Give a reason, in up to 500 characters."

pub type Status = waiting | in_review | finished | withdrawn

// Turns are numbered across all changes, since two can be dealt in the same millisecond.
pub data Turn { number: Int, reviewer_id: Text, dealt_at: Moment, day: Date }

// `turn` is the one that counts as work taken. Earlier ones are only in the history. Its weight is
// divided once in each round, and a new round begins whenever a reviewer is excused it.
pub data Change {
  author_id: Text,
  title: Title,
  link: Link?,
  size: ChangeSize,
  entered_at: Moment,
  status: Status = :waiting,
  turn: Turn? = none,
  handed_back_by: List<Text> = [],  // apart from those who have been asked again since
  round: Int = 0,
  is_delayed: Bool = false,  // whether it has ever had to wait, or to move on as its reviewer went
} where (turn is not none) == (status is :in_review | :finished)

pub Change is store.Row {
  version = 2

  fn upgrade(take saved: ChangeV1) -> Change {
    Change {
      author_id: saved.author_id,
      title: saved.title,
      link: saved.link,
      size: saved.size,
      entered_at: saved.entered_at,
      status: saved.status,
      turn: saved.turn,
      handed_back_by: saved.handed_back_by,
      is_delayed: saved.status is :waiting,
    }
  }
}

// A change as it was saved before there were rounds or delays.
data ChangeV1 {
  author_id: Text,
  title: Title,
  link: Link?,
  size: ChangeSize,
  entered_at: Moment,
  status: Status = :waiting,
  turn: Turn? = none,
  handed_back_by: List<Text> = [],
} where (turn is not none) == (status is :in_review | :finished)

pub ChangeV1 is store.Row

pub fn Change.reviewer_id(self) -> Text? {
  claim if @turn is some(turn) { result == turn.reviewer_id } else { result is none }

  @turn?.reviewer_id
}

pub fn Change.is_open(self) -> Bool {
  claim result == (@status != :finished and @status != :withdrawn)

  @status is :waiting | :in_review
}

// Its reviewer, if it's delayed and still open.
pub fn Change.delayed_with(self) -> Text? {
  if @is_delayed and @status is :in_review { @turn?.reviewer_id } else { none }
}

// The day that a change's weight was divided, and who was thought to be present and eligible then.
pub data Division { day: Date, sharer_ids: List<Text> }

pub type DivisionKey = (Int, Int)  // The change, and the round.

// One person's part of one division, and the day that they gathered it.
pub data Share { person_id: Text, units: Int, day: Date }

// A review that moved on because its reviewer was away, or was handed back while they were winding
// down, and the day that it was dealt to them.
pub data Excusal { person_id: Text, units: Int, day: Date }

pub data Event { at: Moment, what: Happening }

pub type Happening =
  | dealt(line: List<Candidate>)  // The first in line got it.
  | handed_back(HandBack)
  | reviewer_away(reviewer_id: Text)
  | reviewer_left(reviewer_id: Text)
  | finished
  | withdrawn(by_id: Text)
  | dealt_while_winding_down(line: List<Candidate>)  // as all in line were
  | asked_again(Asking)

pub Happening is Bytes { dealt_while_winding_down as "dealt_to_reserve" }  // its saved name

// `by_id` is the reviewer, or a lead who acted for them.
pub data HandBack { reviewer_id: Text, by_id: Text, reason: Reason }

// `by_id` is the lead who lifted this person's hand-back.
pub data Asking { person_id: Text, by_id: Text }
