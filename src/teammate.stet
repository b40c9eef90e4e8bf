// What the rota knows about each person who has an account.
import ../share/week { Week, all_seven }

// A form shows the message that follows each `where`.
pub type UserName = Text
  where not it.is_blank() and it.char_count() <= 100, "Enter a name of up to 100 characters."

// Why someone is away.
pub type Note = Text where it.char_count() <= 200, "Keep the note to 200 characters."

pub data Teammate {
  name: UserName,
  invited_at: Moment,
  is_on_rota: Bool,
  has_accepted: Bool = true,
  has_left: Bool = false,
  week: Week = all_seven,
}

// Someone who can't sign in is never dealt a review, whatever the rota says.
pub fn Teammate.takes_reviews(self) -> Bool { @is_on_rota and @has_accepted and not @has_left }

// A day that someone has paused on. It's kept when they resume, since the day still counts.
pub data Pause { is_resumed: Bool = false }
