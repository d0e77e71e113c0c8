// What has happened to each question, so that no move of a line or correction goes unseen. Choices
// aren't recorded here.
import server/backend { Tx, User }
import ./access
import ./account
import ./state { Event, Happening, State }

pub fn record(edit db: State, tx: Tx, number: Int, event: Event) {
  place = db.history.count_under(number)
  db.history.insert((number, place), Happening { at: tx.now, by: tx.user_id, event })
}

// When a settled question's answer was last given or corrected.
pub fn answered_at(db: State, number: Int) -> Moment {
  timeline = db.history.all().under(number).values()
  timeline.last_where(it => it.event is :answered(_) | :corrected(_))?.at
    else panic("every answer is recorded")
}

// `name` is none for what the clock did, except that a missed turn names its player.
pub data ShownHappening { at: Moment, name: Text?, event: Event }

export query of_question(user: User, db: State, number: Int) -> List<ShownHappening> {
  question = access.question(db, access.viewer(db, user), number)
  db.history.all().under(number).values().map(happening => ShownHappening {
    // A close can be saved late, as after an outage, but play stopped on time.
    at: if happening.event is :closed | :missed_by(_) {
      question.shown_close()
    } else {
      happening.at
    },
    name: name_in(db, happening),
    event: happening.event,
  })
}

fn name_in(db: State, happening: Happening) -> Text? {
  if happening.event is :missed_by(id) { return account.name_of(db, id) }
  if happening.by.is_empty() { none } else { account.name_of(db, happening.by) }
}
