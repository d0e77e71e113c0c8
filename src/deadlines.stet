// Closes each question at its closing time. Choices are only shown once that has been saved, so a
// clock that's put back can't let someone choose after seeing the others.
import server/jobs
import server/saved_state { Tx }
import ./history
import ./state { database, State }

// This runs until the server stops, and catches up after a restart.
pub fn close_when_due() {
  jobs.when_due(database, db => db.questions.times(it => it.closes), close)
}

fn close(edit db: State, edit tx: Tx, number: Int) {
  claim if (old db).questions.row(number) is some(due) and due.closes_at <= old tx.now {
    db.questions.row(number)?.stage != :open
  }

  var question = db.questions.get(number) else panic("a question that's due is there")
  if question.stage is not :open or tx.now < question.closes_at { return }
  question.stage = :closed
  db.questions.put(number, question)
  history.record(edit db, tx, number, :closed)
}
