// A new season starts the standings again from zero. The turn order carries on.
import calls
import server/backend { Staff, User }
import ../share/season_choice { all_time }
import ./access
import ./state { Question, State }

export query current(user: User, db: State) -> Int {
  _ = access.viewer(db, user)
  db.season
}

// It names the new season, so that two quizmasters who both press the button start only one.
export mutation start_next(_: Staff, edit db: State, season: Int) {
  if season != db.season + 1 {
    fail calls.invalid("The league is now in season {db.season}.")
  }

  if db.questions.get(db.questions.size())?.season != db.season {
    fail calls.invalid("Season {db.season} hasn't had a question yet.")
  }

  db.season = season
}

pub fn includes(db: State, season: Int?, question: Question) -> Bool {
  season == all_time or question.season == (season else db.season)
}
