// The lemmas behind privacy.stet. Each says that one helper of the queries gives the same answer on
// two states that differ only in sides that the viewer may not see.
import ./access { Move, Viewer }
import ./owed
import ./profiles
import ./questions
import ./results
import ./settlement { Settlement }
import ./standings
import ./state { Question, State }

pub spec fn differ_only_in_choices(a: State, b: State) -> Bool {
  identical(a.names, b.names)
    and identical(a.seats, b.seats)
    and identical(a.wants_line_mail, b.wants_line_mail)
    and identical(a.time_away, b.time_away)
    and identical(a.questions, b.questions)
    and identical(a.history, b.history)
    and a.season == b.season
    and a.held_turn == b.held_turn
}

pub spec fn look_alike(a: State, b: State, viewer: Str) -> Bool {
  differ_only_in_choices(a, b)
    and (every number: Int {
      access.saved_choosers(a, number) == access.saved_choosers(b, number)
    })
    and (every number: Int {
      a.saved_choices().count_in(:under(number)) == b.saved_choices().count_in(:under(number))
    })
    and (every number: Int {
      every id: Text {
        a.saved_choices().row((number, id))?.owner == b.saved_choices().row((number, id))?.owner
      }
    })
    and (every number: Int {
      every id: Text {
        access.visible_side(a, viewer, number, id) == access.visible_side(b, viewer, number, id)
      }
    })
}

proof fn settlements_agree(a: State, b: State, viewer: Viewer, number: Int) {
  require look_alike(a, b, viewer.id)
  claim identical(settlement.of(a, viewer, number), settlement.of(b, viewer, number))
}

pub proof fn seasons_agree(a: State, b: State, viewer: Viewer, season: Int?) {
  require look_alike(a, b, viewer.id)
  claim identical(settlement.in_season(a, viewer, season), settlement.in_season(b, viewer, season))

  (x, y) = (settlement.in_season(a, viewer, season), settlement.in_season(b, viewer, season))
  prove every i in 0..x.size { identical(x[i], y[i]) } by {
    ledgers_agree(a, b, viewer, x[i], y[i])
  }
}

proof fn ledgers_agree(a: State, b: State, viewer: Viewer, x: Settlement, y: Settlement) {
  require look_alike(a, b, viewer.id), x.number == y.number
  require settlement.follows_rows(x, a), settlement.follows_rows(y, b)
  claim identical(x, y)

  prove every id: Text {
    owed.for_choosing(a, x.number, id) == owed.for_choosing(b, x.number, id)
  }
}

pub proof fn latest_numbers_agree(a: State, b: State, viewer: Viewer) {
  require look_alike(a, b, viewer.id)
  claim if questions.latest_numbers(a, viewer) returns x
      and questions.latest_numbers(b, viewer) returns y {
    identical(x, y)
  }

  prove identical(settlement.numbers(a, viewer), settlement.numbers(b, viewer))

  unfold questions.latest_numbers
}

proof fn refusals_agree(
  a: State,
  b: State,
  viewer: Viewer,
  number: Int,
  question: Question,
  move: Move,
) {
  require look_alike(a, b, viewer.id)
  claim identical(
    access.move_refusal(a, viewer, number, question, move),
    access.move_refusal(b, viewer, number, question, move),
  )
}

proof fn moves_agree(a: State, b: State, viewer: Viewer, number: Int, question: Question) {
  require look_alike(a, b, viewer.id)
  claim identical(
    access.moves(a, viewer, number, question),
    access.moves(b, viewer, number, question),
  )
  claim identical(
    access.rulings(a, viewer, number, question),
    access.rulings(b, viewer, number, question),
  )

  refusals_agree(a, b, viewer, number, question, :set_line)
  refusals_agree(a, b, viewer, number, question, :move_line)
  refusals_agree(a, b, viewer, number, question, :choose)
}

proof fn choosers_agree(a: State, b: State, viewer: Viewer, number: Int) {
  require look_alike(a, b, viewer.id)
  claim identical(
    questions.choosers(a, viewer, number, settlement.of(a, viewer, number)),
    questions.choosers(b, viewer, number, settlement.of(b, viewer, number)),
  )

  settlements_agree(a, b, viewer, number)
  unfold questions.choosers
}

pub proof fn cards_agree(a: State, b: State, viewer: Viewer, number: Int) {
  require look_alike(a, b, viewer.id)
  claim if questions.show(a, viewer, number) returns x
      and questions.show(b, viewer, number) returns y {
    identical(x, y)
  }

  settlements_agree(a, b, viewer, number)
  choosers_agree(a, b, viewer, number)
  if a.questions.row(number) is some(question) { moves_agree(a, b, viewer, number, question) }
}

pub proof fn past_numbers_agree(a: State, b: State, viewer: Viewer, season: Int?) {
  require look_alike(a, b, viewer.id)
  claim identical(results.past_numbers(a, viewer, season), results.past_numbers(b, viewer, season))

  unfold results.past_numbers
}

pub proof fn plays_agree(a: State, b: State, viewer: Viewer, settled: [Settlement], id: Str) {
  require look_alike(a, b, viewer.id)
  claim if profiles.plays_in(a, viewer, settled, id) returns x
      and profiles.plays_in(b, viewer, settled, id) returns y {
    identical(x, y)
  }
}
