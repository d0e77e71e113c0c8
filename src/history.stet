// What has happened to each question, so that no move of a line or correction goes unseen. Choices
// aren't recorded here.
import server/backend { Tx, User }
import ./access
import ./account
import ./state { Event, Happening, State }

pub fn record(edit db: State, tx: Tx, number: Int, event: Event) {
  place = db.history.count_under(number)
  db.history.insert((number, place), Happening { at: tx.now, by: tx.user_id, event })
}

// `name` is none for what the clock did, except that a missed turn names its player.
pub data ShownHappening { at: Moment, name: Text?, event: Event }

export query of_question(user: User, db: State, number: Int) -> List<ShownHappening> {
  question = access.question(db, access.viewer(db, user), number)
  db.history.all().under(number).values().map(happening => ShownHappening {
    // A close can be saved late, as after an outage, but play stopped on time.
    at: if happening.event is :closed | :missed_by(_) {
      question.shown_close()
    } else {
      happening.at
    },
    name: name_in(db, happening),
    event: happening.event,
  })
}

fn name_in(db: State, happening: Happening) -> Text? {
  if happening.event is :missed_by(id) { return account.name_of(db, id) }
  if happening.by.is_empty() { none } else { account.name_of(db, happening.by) }
}
