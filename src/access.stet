// Who may see and do what. Queries and mutations ask these functions, and don't test the user
// themselves. What only a quizmaster may do takes `Staff`, which the server checks.
import calls
import server/backend { Staff, User }
import ./roles { Role }
import ./state { Question, State }

// Someone who may look at the league. Only this module can make one, so a query that needs one
// can't skip the check, or ask as someone else.
pub check Viewer { pub readonly id: Text, pub readonly is_quizmaster: Bool }

pub fn viewer(db: State, user: User) -> Viewer {
  claim succeeds == (user.role >= Role.quizmaster.rank() or db.seats.has(user.id))
  claim if succeeds { result.id == user.id }

  is_quizmaster = user.role >= Role.quizmaster.rank()
  if not is_quizmaster and not db.seats.has(user.id) {
    fail calls.forbidden("Your account is ready. Now ask a quizmaster to let you into the league.")
  }

  Viewer { id: user.id, is_quizmaster }
}

// Everyone in the league may see every question.
pub fn question(db: State, _viewer: Viewer, number: Int) -> Question { find_question(db, number) }

pub fn question_to_run(db: State, _staff: Staff, number: Int) -> Question {
  find_question(db, number)
}

fn find_question(db: State, number: Int) -> Question {
  db.questions.get(number) else fail calls.not_found("There's no such question.")
}
