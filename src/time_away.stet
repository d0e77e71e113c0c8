// What a player does about their own time away. deadlines.stet starts and ends it on time.
import calls { Edit, Seen }
import server/backend { Tx, User }
import ./access
import ./roles { Role }
import ./state { Booking, State, TimeAway }
import ./turns

// A booking, as its form has it. No start means now, and neither is filled in if there's none.
pub data Times { starts_at: Moment? = none, returns_at: Moment? = none }

fn times_of(time_away: TimeAway?) -> Times {
  booking = time_away?.booking() else return Times {}
  Times { starts_at: booking.starts_at, returns_at: booking.returns_at }
}

// Someone who missed a turn stays away, whatever they do to a later booking.
fn with_booking(current: TimeAway?, booking: Booking?) -> TimeAway? {
  if current is some(:missed_turn(_)) {
    TimeAway.missed_turn(booking)
  } else {
    TimeAway.booked(try booking)
  }
}

pub data MyTimeAway { may_book: Bool, is_away: Bool, has_missed_turn: Bool, times: Times }

// The account screen asks this, so it answers someone who hasn't been let in too.
export query mine(user: User, db: State) -> MyTimeAway {
  MyTimeAway {
    may_book: access.booking_refusal(db, user) is none,
    is_away: db.is_away(user.id),
    has_missed_turn: db.time_away.get(user.id) is some(:missed_turn(_)),
    times: times_of(db.time_away.get(user.id)),
  }
}

// Makes their one booking, or changes it.
export mutation book(user: User, edit db: State, edit tx: Tx, change: Edit<Times>) -> Times {
  current = access.own_time_away(db, user, tx.now)
  saved = times_of(current)
  Times { starts_at: start, returns_at } = change.over(saved)
  starts_at = start else tx.now

  // The form's times are whole minutes, so the present one has already begun.
  if start != saved.starts_at and starts_at < tx.now - 1m {
    fail calls.invalid("That time has passed. To start now, leave it blank.", field: "starts_at")
  }

  if returns_at is some(time) {
    if time <= tx.now {
      fail calls.invalid("That time has already passed.", field: "returns_at")
    }

    if time <= starts_at {
      fail calls.invalid("The return has to be after the start.", field: "returns_at")
    }
  }

  booked = with_booking(current, Booking { starts_at, returns_at })?.at(tx.now)
  db.set_time_away(user.id, booked)
  times_of(booked)
}

// `seen` is the booking on their screen, which they may have changed on another since.
export mutation cancel(user: User, edit db: State, edit tx: Tx, seen: Seen<Times>) {
  current = access.own_time_away(db, user, tx.now)
  seen.check_unchanged(times_of(current), message: "Your booking has changed. Look at it again.")
  db.set_time_away(user.id, with_booking(current, none))
}

export mutation come_back(user: User, edit db: State, edit tx: Tx) {
  // Nobody is ever stuck away, and nobody else gets in this way.
  claim succeeds
    == (user.role < Role.quizmaster.rank() and (old db).seats.row(user.id)?.status == :playing)
  claim if succeeds { turns.is_playing(db, user.id, old tx.now) }

  current = access.own_time_away(db, user, tx.now)
  db.set_time_away(user.id, current?.once_back())
}
