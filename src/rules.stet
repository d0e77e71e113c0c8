// The rules that every change to the saved data has to pass. They're there for the day that a
// mutation has a bug, so mutations still check first, and explain their refusals.
//
// All of them are checked on every write. Those with a `proved require` are also proved for every
// mutation and job, including any that's added later.
import server/saved_state { Tx }
import ./roles { Role }
import ./state { Question, Stage, State }
import ./turns

fn is_quizmaster(tx: Tx) -> Bool { tx.role >= Role.quizmaster.rank() }

pub fn guard_people(before: State, after: State, edit tx: Tx) {
  only_own_name = after.names.all_changes(before.names, (id, _, _) => id == tx.user_id)
  tx.guard_rule("only a quizmaster can set someone else's name", only_own_name or is_quizmaster(tx))

  is_accepting = after.seats.all_changes(before.seats, (id, was, now) => {
    id == tx.user_id and was?.status == :invited and now?.status == :playing
  })

  tx.guard_rule("only a quizmaster decides who plays", is_accepting or is_quizmaster(tx))
}

pub fn guard_questions(before: State, after: State, edit tx: Tx) {
  none_deleted = after.questions.all_changes(before.questions, (_, _, now) => now is not none)
  tx.guard_rule("no question is deleted", none_deleted)

  only_quizmasters = after.questions.all_new_values(
    before.questions,
    question => (question.wording, question.closes_at),
    _ => is_quizmaster(tx),
  )
  tx.guard_rule("only a quizmaster can post or edit a question", only_quizmasters)

  same_wording = after.questions.all_changes(before.questions, (_, was, now) => {
    was?.line is none or now?.wording == was?.wording
  })

  tx.guard_rule("the wording is fixed once there's a line", same_wording)
}

pub fn guard_lines(before: State, after: State, edit tx: Tx) {
  only_setter = after.questions.all_changes(before.questions, (_, was, now) => {
    now?.line == was?.line
      or (setter_of(now) == tx.user_id and (was?.line is none or setter_of(was) == tx.user_id))
  })

  tx.guard_rule("a line is only ever its setter's", only_setter)

  stays_put = after.questions.all_changes(before.questions, (number, was, now) => {
    was?.line is none or now?.line == was?.line or after.choices.count_under(number) == 0
  })

  tx.guard_rule("the line can't move once anyone has chosen", stays_put)

  // This counts the lines themselves, so it would catch a mistake in turns.stet.
  nobody_twice = after.questions.all_changes(before.questions, (_, was, now) => {
    not gains_line(was, now) or lines_by(after, tx.user_id) <= 1 or everyone_has_set(before)
  })

  tx.guard_rule("nobody sets twice before everyone has set once", nobody_twice)

  in_turn = after.questions.all_changes(before.questions, (number, was, now) => {
    not gains_line(was, now)
      or (setter_of(now) == turns.next_setter(before) and turns.next_question(before) == number)
  })

  tx.guard_rule("lines are set in turn, on the oldest question that needs one", in_turn)
}

pub fn guard_choices(before: State, after: State, edit tx: Tx) {
  only_own = after.choices.all_changes(before.choices, ((_, chooser), _, now) => {
    chooser == tx.user_id and now?.owner == chooser
  })

  tx.guard_rule("a choice is made by its chooser, and is never removed", only_own)

  while_open = after.choices.all_changes(before.choices, ((number, _), _, _) => {
    before.questions.get(number) is some(question)
      and question.line is not none
      and question.stage is :open
      and tx.now < question.closes_at
  })

  tx.guard_rule("choices are made after the line is set, and before the close", while_open)

  only_others = after.choices.all_changes(before.choices, ((number, chooser), _, _) => {
    before.seats.get(chooser)?.status == :playing
      and setter_of(before.questions.get(number)) != chooser
  })

  tx.guard_rule("only players choose, and never on their own line", only_others)
}

pub fn guard_stages(before: State, after: State, edit tx: Tx) {
  in_order = after.questions.all_changes(before.questions, (_, was, now) => {
    may_follow(was?.stage, now?.stage)
  })

  tx.guard_rule("a question closes before it's answered, and never opens again", in_order)

  fixed_once_closed = after.questions.all_changes(before.questions, (_, was, now) => {
    was is none or was?.stage == :open or now?.line == was?.line
  })

  tx.guard_rule("no line is set or moved after the close", fixed_once_closed)

  impartial = after.questions.all_changes(before.questions, (number, was, now) => {
    now?.stage == was?.stage
      or (is_quizmaster(tx) and not before.has_played(tx.user_id, number))
      or (now?.stage == :closed and was is some(question) and tx.now >= question.closes_at)
  })

  tx.guard_rule(
    "only the clock, or a quizmaster who didn't play it, rules on a question",
    impartial,
  )
}

fn may_follow(was: Stage?, now: Stage?) -> Bool {
  match (was, now) {
    (none, some(:open)) => true
    (some(:open), some(:closed)) => true
    (some(:closed) | some(:answered(_)), some(:answered(_))) => true
    (some(:open) | some(:closed) | some(:answered(_)), some(:called_off(_))) => true
    else => was == now
  }
}

fn setter_of(question: Question?) -> Text? { question?.line?.setter }

fn gains_line(was: Question?, now: Question?) -> Bool {
  was?.line is none and now?.line is not none
}

fn lines_by(db: State, id: Str) -> Int { db.questions.count_by(it => it.setter, id) }

fn everyone_has_set(db: State) -> Bool {
  db.seats.all().to_list().all(((id, seat)) => seat.status != :playing or lines_by(db, id) > 0)
}
