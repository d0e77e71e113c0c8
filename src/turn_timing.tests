import ./office { on }
import ./state { Question, Seat, Wording }

test "the turn doesn't pass to a question that has lapsed, but one that has run out stays" {
  var db = state.empty()
  (posted, due, now) = (on(:monday, "09:00"), on(:monday, "13:00"), on(:monday, "14:00"))
  db.seats.put("ann", Seat { status: :playing, since: posted })
  for i, closes_at in [due, on(:friday, "12:00")] {
    db.questions.put(i + 1, Question { season: 1, wording: Wording { title: "Teas?" }, closes_at })
  }

  expect held_turn(db, db, now)?.number == 2
  db.held_turn = HeldTurn { setter: "ann", number: 1, due, since: posted }
  expect held_turn(db, db, now) == db.held_turn
}
