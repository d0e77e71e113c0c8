// Proves that no reply or refusal depends on a side that's hidden from whoever asks. Each function
// runs one export before and after that side is changed. Nothing calls this code.
//
// Add a function for each new query that takes the State, and each mutation of a question.
import calls { Edit, Seen }
import server/backend { Staff, Tx, User }
import server/private_rows { Private }
import ./access
import ./account
import ./history
import ./privacy_lemmas as lemmas
import ./playing
import ./profiles
import ./questions
import ./quizmaster { Terms }
import ./results
import ./roster
import ./seasons
import ./settlement { Settlement }
import ./standings
import ./time_away
import ./state { Figure, Phase, Reason, Side, State, Wording }

pub data Secret { number: Int, chooser: Text, other_side: Side }

// Changes the side of a saved choice, if it's someone else's and its question is open. Returns the
// data as it was.
fn swap_side(edit db: State, viewer: Str, secret: Secret) -> State {
  claim identical(result, old db) and lemmas.look_alike(result, db, viewer)

  // If this changed nothing, every proof below would pass, whatever the exports gave away.
  claim if (old db).saved_choices().row((secret.number, secret.chooser)) is some(row)
      and row.owner != viewer
      and (old db).questions.row(secret.number)?.stage == :open {
    access.saved_side(db, secret.number, secret.chooser) == secret.other_side
  }

  was = copy db
  owner = db.choice_owner(secret.number, secret.chooser) else return was
  if owner == viewer or db.questions.get(secret.number)?.stage != :open { return was }
  db.put_choice(secret.number, secret.chooser, Private(owner, secret.other_side))
  prove every number: Int {
    access.saved_choosers(was, number) == access.saved_choosers(db, number)
  }

  was
}

type Outcome<T, E> = replied(T) | refused(E)

fn outcome<T, E>(call: fn() -> T fails E) -> Outcome<T, E> {
  :replied(call() catch failure { return :refused(failure) })
}

// ## Queries

pub fn hidden_from_account(edit db: State, user: User, secret: Secret) -> ProofOnly<Bool>
    fails nothing {
  claim result

  was = swap_side(edit db, user.id, secret)
  before = outcome(() => account.me(user, was))
  after = outcome(() => account.me(user, db))
  proof_only(identical(before, after))
}

pub fn hidden_from_time_away(edit db: State, user: User, secret: Secret) -> ProofOnly<Bool>
    fails nothing {
  claim result

  was = swap_side(edit db, user.id, secret)
  before = outcome(() => time_away.mine(user, was))
  after = outcome(() => time_away.mine(user, db))
  proof_only(identical(before, after))
}

pub fn hidden_from_seasons(edit db: State, user: User, secret: Secret) -> ProofOnly<Bool>
    fails nothing {
  claim result

  was = swap_side(edit db, user.id, secret)
  before = outcome(() => seasons.current(user, was))
  after = outcome(() => seasons.current(user, db))
  proof_only(identical(before, after))
}

pub fn hidden_from_history(
  edit db: State,
  user: User,
  secret: Secret,
  number: Int,
) -> ProofOnly<Bool> fails nothing {
  claim result

  was = swap_side(edit db, user.id, secret)
  before = outcome(() => history.of_question(user, was, number))
  after = outcome(() => history.of_question(user, db, number))
  proof_only(identical(before, after))
}

pub fn hidden_from_roster(edit db: State, user: User, secret: Secret) -> ProofOnly<Bool>
    fails nothing {
  claim result

  was = swap_side(edit db, user.id, secret)
  before = outcome(() => roster.list(user, was))
  after = outcome(() => roster.list(user, db))
  proof_only(identical(before, after))
}

pub fn hidden_from_question(
  edit db: State,
  user: User,
  secret: Secret,
  number: Int,
) -> ProofOnly<Bool> fails nothing {
  claim result

  was = swap_side(edit db, user.id, secret)
  before = outcome(() => questions.one(user, was, number))
  after = outcome(() => questions.one(user, db, number))
  if outcome(() => access.viewer(was, user)) is :replied(viewer) {
    proof lemmas.cards_agree(was, db, viewer, number)
  }

  proof_only(identical(before, after))
}

pub fn hidden_from_questions_in_play(edit db: State, user: User, secret: Secret) -> ProofOnly<Bool>
    fails nothing {
  claim result

  was = swap_side(edit db, user.id, secret)
  before = outcome(() => questions.in_play(user, was))
  after = outcome(() => questions.in_play(user, db))
  if outcome(() => access.viewer(was, user)) is :replied(viewer) {
    prove every n: Int {
      if questions.show(was, viewer, n) returns x and questions.show(db, viewer, n) returns y {
        identical(x, y)
      }
    } by {
      lemmas.cards_agree(was, db, viewer, n)
    }
  }

  proof_only(identical(before, after))
}

pub fn hidden_from_latest_questions(edit db: State, user: User, secret: Secret) -> ProofOnly<Bool>
    fails nothing {
  claim result

  was = swap_side(edit db, user.id, secret)
  before = outcome(() => questions.latest(user, was))
  after = outcome(() => questions.latest(user, db))
  if outcome(() => access.viewer(was, user)) is :replied(viewer) {
    proof lemmas.latest_numbers_agree(was, db, viewer)
    prove every n: Int {
      if questions.show(was, viewer, n) returns x and questions.show(db, viewer, n) returns y {
        identical(x, y)
      }
    } by {
      lemmas.cards_agree(was, db, viewer, n)
    }
  }

  proof_only(identical(before, after))
}

pub fn hidden_from_results(
  edit db: State,
  user: User,
  secret: Secret,
  season: Int?,
) -> ProofOnly<Bool> fails nothing {
  claim result

  was = swap_side(edit db, user.id, secret)
  before = outcome(() => results.list(user, was, season))
  after = outcome(() => results.list(user, db, season))
  if outcome(() => access.viewer(was, user)) is :replied(viewer) {
    proof lemmas.past_numbers_agree(was, db, viewer, season)
    prove every n: Int {
      if results.describe(was, viewer, n) returns x and results.describe(db, viewer, n) returns y {
        identical(x, y)
      }
    }
  }

  proof_only(identical(before, after))
}

pub fn hidden_from_spreadsheet(
  edit db: State,
  user: User,
  secret: Secret,
  season: Int?,
) -> ProofOnly<Bool> fails nothing {
  claim result

  was = swap_side(edit db, user.id, secret)
  before = outcome(() => results.spreadsheet(user, was, season))
  after = outcome(() => results.spreadsheet(user, db, season))
  if outcome(() => access.viewer(was, user)) is :replied(viewer) {
    proof lemmas.seasons_agree(was, db, viewer, season)
    prove every it: Settlement {
      if results.rows_of(was, viewer, it) returns x and results.rows_of(db, viewer, it) returns y {
        identical(x, y)
      }
    }
  }

  proof_only(identical(before, after))
}

pub fn hidden_from_standings(
  edit db: State,
  user: User,
  secret: Secret,
  season: Int?,
) -> ProofOnly<Bool> fails nothing {
  claim result

  was = swap_side(edit db, user.id, secret)
  before = outcome(() => standings.list(user, was, season))
  after = outcome(() => standings.list(user, db, season))
  if outcome(() => access.viewer(was, user)) is :replied(viewer) {
    proof lemmas.seasons_agree(was, db, viewer, season)
  }

  proof_only(identical(before, after))
}

pub fn hidden_from_race(edit db: State, user: User, secret: Secret, season: Int?) -> ProofOnly<Bool>
    fails nothing {
  claim result

  was = swap_side(edit db, user.id, secret)
  before = outcome(() => standings.race(user, was, season))
  after = outcome(() => standings.race(user, db, season))
  if outcome(() => access.viewer(was, user)) is :replied(viewer) {
    proof lemmas.seasons_agree(was, db, viewer, season)
  }

  proof_only(identical(before, after))
}

pub fn hidden_from_profile(
  edit db: State,
  user: User,
  secret: Secret,
  id: Text,
  season: Int?,
) -> ProofOnly<Bool> fails nothing {
  claim result

  was = swap_side(edit db, user.id, secret)
  before = outcome(() => profiles.of_player(user, was, id, season))
  after = outcome(() => profiles.of_player(user, db, id, season))
  if outcome(() => access.viewer(was, user)) is :replied(viewer) {
    proof lemmas.seasons_agree(was, db, viewer, season)
    spec settled = settlement.in_season(was, viewer, season)
    proof lemmas.plays_agree(was, db, viewer, settled, id)
  }

  proof_only(identical(before, after))
}

// ## Mutations

// Runs a mutation with and without the changed side. It has to give the same reply or refusal, and
// save the same in every table but the choices.
fn ends_alike<T, E>(
  db: State,
  tx: Tx,
  user: User,
  secret: Secret,
  mutate: fn(edit State, edit Tx) -> T fails E,
) -> ProofOnly<Bool> {
  var swapped = copy db
  var was = swap_side(edit swapped, user.id, secret), first_tx = copy tx, second_tx = copy tx

  // allow(lost-edit): Both runs are only there to be compared.
  (before, after) = (
    outcome(() => mutate(edit was, edit first_tx)),
    outcome(() => mutate(edit swapped, edit second_tx)),
  )
  proof_only(identical(before, after) and lemmas.differ_only_in_choices(was, swapped))
}

pub fn hidden_from_set_line(
  db: State,
  tx: Tx,
  user: User,
  secret: Secret,
  number: Int,
  seen: Seen<Wording>,
  value: Figure,
) -> ProofOnly<Bool> fails nothing {
  claim result

  ends_alike(
    db,
    tx,
    user,
    secret,
    (edit saved, edit run) => playing.set_line(user, edit saved, edit run, number, seen, value),
  )
}

pub fn hidden_from_move_line(
  db: State,
  tx: Tx,
  user: User,
  secret: Secret,
  number: Int,
  change: Edit<Figure>,
) -> ProofOnly<Bool> fails nothing {
  claim result

  ends_alike(
    db,
    tx,
    user,
    secret,
    (edit saved, edit run) => playing.move_line(user, edit saved, edit run, number, change),
  )
}

pub fn hidden_from_choose(
  db: State,
  tx: Tx,
  user: User,
  secret: Secret,
  number: Int,
  seen: Seen<Figure>,
  side: Side,
) -> ProofOnly<Bool> fails nothing {
  claim result

  ends_alike(
    db,
    tx,
    user,
    secret,
    (edit saved, edit run) => playing.choose(user, edit saved, edit run, number, seen, side),
  )
}

pub fn hidden_from_revise(
  db: State,
  tx: Tx,
  user: User,
  secret: Secret,
  number: Int,
  staff: Staff,
  change: Edit<Terms>,
) -> ProofOnly<Bool> fails nothing {
  claim result

  ends_alike(
    db,
    tx,
    user,
    secret,
    (edit saved, edit run) => quizmaster.revise(staff, edit saved, edit run, number, change),
  )
}

pub fn hidden_from_close(
  db: State,
  tx: Tx,
  user: User,
  secret: Secret,
  number: Int,
  staff: Staff,
) -> ProofOnly<Bool> fails nothing {
  claim result

  ends_alike(
    db,
    tx,
    user,
    secret,
    (edit saved, edit run) => quizmaster.close(staff, edit saved, edit run, number),
  )
}

pub fn hidden_from_answer(
  db: State,
  tx: Tx,
  user: User,
  secret: Secret,
  number: Int,
  staff: Staff,
  seen: Seen<Figure?>,
  value: Figure,
) -> ProofOnly<Bool> fails nothing {
  claim result

  ends_alike(
    db,
    tx,
    user,
    secret,
    (edit saved, edit run) => quizmaster.answer(staff, edit saved, edit run, number, seen, value),
  )
}

pub fn hidden_from_call_off(
  db: State,
  tx: Tx,
  user: User,
  secret: Secret,
  number: Int,
  staff: Staff,
  seen: Seen<Phase>,
  reason: Reason,
) -> ProofOnly<Bool> fails nothing {
  claim result

  ends_alike(
    db,
    tx,
    user,
    secret,
    (edit saved, edit run) => quizmaster.call_off(
      staff,
      edit saved,
      edit run,
      number,
      seen,
      reason,
    ),
  )
}
