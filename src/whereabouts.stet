// Who is at work when. The whole team may know that, but not why someone is away.
import fields
import time { Date }
import server/backend { Now, User }
import ../share/period { Period }
import ../share/week { Week }
import ./absences { Absence }
import ./access
import ./calendar
import ./state { State }

pub data Colleague { key id: Text, name: Text, week: Week, is_paused: Bool, periods: List<Period> }
pub data ListedAbsence { name: Text, absence: Absence }

pub ListedAbsence is fields.Fields

pub data Whereabouts {
  today: Date,
  zone: Text,
  colleagues: List<Colleague>,
  absences: List<ListedAbsence>,
}

export query everyone(user: User, db: State, now: Now) -> Whereabouts {
  today = calendar.day_at(db.zone, now)
  current = db.teammates.all().to_list().filter(((_, teammate)) => not teammate.has_left)
  colleagues = current.map(((id, teammate)) => Colleague {
    id,
    name: teammate.name,
    week: teammate.week,
    is_paused: calendar.is_paused(db, id, today),
    periods: calendar.absences_of(db, id),
  })

  Whereabouts {
    today,
    zone: db.zone,
    colleagues: colleagues.sorted_by(it => it.name.lower_ascii()),
    absences: db.absences.all().keys().map(((person_id, id)) => ListedAbsence {
      name: db.name_of(person_id),
      absence: access.absence(db, user, person_id, id),
    }),
  }
}
