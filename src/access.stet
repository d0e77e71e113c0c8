// Who may see and do what. Queries and mutations ask these functions, and don't test the user
// themselves. What only a quizmaster may do takes `Staff`, which the server checks.
import calls
import server/backend { Tx, User }
import server/private_rows
import ./roles { Role }
import ./state { full_timeline, Phase, Question, Side, State, TimeAway }
import ./turns

// Someone who may look at the league. Only this module can make one, so a query that needs one
// can't skip the check, or ask as someone else.
pub check Viewer { pub readonly id: Text, pub readonly is_quizmaster: Bool }

pub spec fn may_look(db: State, user: User) -> Bool {
  user.role >= Role.quizmaster.rank() or db.seats.has(user.id)
}

pub fn viewer(db: State, user: User) -> Viewer {
  claim succeeds == (user.role >= Role.quizmaster.rank() or db.seats.has(user.id))
  claim if succeeds { result.id == user.id }

  is_quizmaster = roles.is_quizmaster(user.role)
  if not is_quizmaster and not db.seats.has(user.id) {
    fail calls.forbidden("Your account is ready. Now ask a quizmaster to let you into the league.")
      .with_code("waiting")
  }

  Viewer { id: user.id, is_quizmaster }
}

const does_not_play = "A quizmaster doesn't play."
const is_sitting_out = "You're sitting out. Ask a quizmaster to bring you back."
const has_closed = "This question has closed."
const is_past_due = "It's past the time when the line was due, so it can't be set or moved."

// ## Seeing

// Everyone in the league may see every question.
pub fn question(db: State, _viewer: Viewer, number: Int) -> Question { find_question(db, number) }

fn find_question(db: State, number: Int) -> Question {
  db.questions.get(number) else fail calls.not_found("There's no such question.")
}

// The ids of those who have chosen. That's no secret, though their sides are.
pub fn choosers(db: State, _viewer: Viewer, number: Int) -> List<Text> {
  claim result == saved_choosers(db, number)

  ids = db.choice_keys(number).map(((_, chooser)) => chooser)
  prove every id: Text {
    ids.has(id) == (db.saved_choices().row((number, id)) is not none)
  }

  prove ids.strictly_sorted((a, b) => a < b)
  proof same_members_sorted(ids, saved_choosers(db, number), (a, b) => a < b)
  ids
}

// Everyone who has a saved choice on that question, once each.
pub spec fn saved_choosers(db: State, number: Int) -> [Text] {
  claim every id: Text {
    result.has(id) == (db.saved_choices().row((number, id)) is not none)
  }

  claim result.strictly_sorted((a, b) => a < b)

  db.saved_choices().entries().filter(row => row.0.0 == number).map(row => row.0.1)
}

// Returns the side that `chooser` took, or none if they haven't chosen or it's hidden from the
// viewer.
pub fn side(db: State, viewer: Viewer, number: Int, chooser: Str) -> Side? {
  // Until the question has closed, a side is shown to its owner alone.
  claim if result is not none and db.questions.get(number)?.stage == :open {
    db.saved_choices().row((number, chooser))?.owner == viewer.id
  }

  claim result == visible_side(db, viewer.id, number, chooser)

  owner = try db.choice_owner(number, chooser)
  is_hidden = (try db.questions.get(number)).stage is :open
  db.read_choice(number, chooser, private_rows.read_as(if is_hidden { viewer.id } else { owner }))
}

// What's shown is the side that was chosen. Its owner always sees it, and after the close so does
// everyone.
pub spec fn visible_side(db: State, viewer: Str, number: Int, chooser: Str) -> Side? {
  has_closed_by_now = (try db.questions.row(number)).stage is not :open
  is_own = db.saved_choices().row((number, chooser))?.owner == viewer
  if has_closed_by_now or is_own { saved_side(db, number, chooser) } else { none }
}

// The side that's saved, whoever may see it. Only claims can call this.
pub spec fn saved_side(db: State, number: Int, chooser: Str) -> Side? {
  claim (result is none) == (db.saved_choices().row((number, chooser)) is none)

  stored = try db.saved_choices().row((number, chooser))
  stored.read(private_rows.read_as(stored.owner))
}

// ## Playing

pub type Move = set_line | move_line | choose

// Returns why the viewer can't make that move on this question, or none if they can. The page is
// sent the same answers, so it offers only what the server would allow. Those have no `now`, and go
// by what the job has saved.
pub fn move_refusal(
  db: State,
  viewer: Viewer,
  number: Int,
  question: Question,
  move: Move,
  now: Moment? = none,
) -> Text? {
  if question.stage is not :open { return has_closed }
  if viewer.is_quizmaster { return does_not_play }
  if db.seats.get(viewer.id)?.status != :playing { return is_sitting_out }
  if db.is_away(viewer.id, now) { return "You're away. To play again, press \"I'm back\"." }

  match (move, question.line) {
    (:set_line, some(_)) => "The line has already been set."
    (:set_line, none) => turn_refusal(db, viewer, number, now)
    (_, none) => "The line hasn't been set yet."
    (:move_line, some(line)) if line.setter != viewer.id => "Only its setter can move a line."
    (:move_line, _) if question.is_line_fixed => is_past_due
    (:move_line, _) if db.choice_count(number) > 0 => "Someone has chosen, so the line can't move."
    (:move_line, _) if db.history.count_under(number) >= full_timeline =>
      "This question has been changed so often that its line can't move again."
    (:choose, some(line)) if line.setter == viewer.id => "You set this line, so you can't choose."
    (:choose, _) if question.set_in_place_of.has(viewer.id) =>
      "This line was set in your place while you were away, so you can't choose on it."
    (:move_line, _) | (:choose, _) => none
  }
}

pub fn moves(db: State, viewer: Viewer, number: Int, question: Question) -> List<Move> {
  Move.all.filter(it => move_refusal(db, viewer, number, question, it) is none)
}

fn turn_refusal(db: State, viewer: Viewer, number: Int, now: Moment?) -> Text? {
  if turns.next_setter(db, now) != viewer.id { return "It isn't your turn to set the line." }
  first = turns.next_question(db, now) else return has_closed
  if first != number { return "Question {first} needs its line first." }
  none
}

pub fn question_to_play(
  db: State,
  viewer: Viewer,
  number: Int,
  move: Move,
  now: Moment,
) -> Question {
  found = find_question(db, number)
  if move is not :choose and found.line_due_at() <= now < found.closes_at {
    fail calls.forbidden(is_past_due)
  }

  if not found.is_open_at(now) { fail calls.forbidden(has_closed) }
  if move_refusal(db, viewer, number, found, move, now) is some(reason) {
    fail calls.forbidden(reason)
  }

  found
}

// ## Time away

// Returns why they can't book time away or come back from it, or none if they can.
pub fn booking_refusal(db: State, user: User) -> Str? {
  if roles.is_quizmaster(user.role) { return does_not_play }
  if db.seats.get(user.id)?.status != :playing { is_sitting_out } else { none }
}

// Returns their time away as it is at `now`, for them to change.
pub fn own_time_away(db: State, user: User, now: Moment) -> TimeAway? {
  _ = viewer(db, user)
  if booking_refusal(db, user) is some(reason) { fail calls.forbidden(reason) }
  db.time_away_at(user.id, now)
}

// ## Running a question

pub type Ruling = revise | close | answer | call_off

// Returns why the viewer can't make that ruling on this question, or none if they can.
pub fn ruling_refusal(
  db: State,
  viewer: Viewer,
  number: Int,
  question: Question,
  ruling: Ruling,
) -> Str? {
  if not viewer.is_quizmaster { return "Only a quizmaster can do that." }
  if db.has_played(viewer.id, number) {
    return "You played this question, so another quizmaster has to do that."
  }

  phase_refusal(ruling, question.phase())
}

pub fn rulings(db: State, viewer: Viewer, number: Int, question: Question) -> List<Ruling> {
  Ruling.all.filter(it => ruling_refusal(db, viewer, number, question, it) is none)
}

// The first row that matches wins.
table phase_refusal(ruling: Ruling, phase: Phase) -> Str? {
  _                 | :called_off              => "This question has been called off."
  _                 | :lapsed                  => "This question closed without a line."
  :call_off         | _                        => none
  :answer           | :needs_line or :choosing => "The question has to close before it's answered."
  :answer           | _                        => none
  :revise or :close | :choosing                => none
  :revise           | :needs_line              => none
  :close            | :needs_line              => "It has no line yet. To drop it, call it off."
  :revise or :close | _                        => has_closed
}

pub fn question_to_run(db: State, tx: Tx, number: Int, ruling: Ruling) -> Question {
  var found = find_question(db, number)

  // It may have lapsed without the job's having saved that yet.
  if found.phase() is :needs_line and not found.is_open_at(tx.now) { found.stage = :closed }
  caller = Viewer { id: tx.user_id, is_quizmaster: roles.is_quizmaster(tx.role) }
  if ruling_refusal(db, caller, number, found, ruling) is some(reason) {
    fail calls.forbidden(reason)
  }

  // Nor can its closing time move once that has come, though the job has yet to close it.
  if ruling is :revise and not found.is_open_at(tx.now) { fail calls.forbidden(has_closed) }
  found
}
