// Who is in the league.
import calls
import server/backend { Staff, Tx, User }
import ./access
import ./account
import ./roles
import ./roles { Role }
import ./state { Seat, State }
import ./turns

pub data Player { key id: Text, name: Text }

pub fn player(db: State, id: Str) -> Player { Player { id, name: account.name_of(db, id) } }

pub data Absentee { player: Player, returns_at: Moment? }

// `playing` is in turn order, so the first of them sets the next line.
pub data Roster { playing: List<Player>, away: List<Absentee>, sitting_out: List<Player> }

export query list(user: User, db: State) -> Roster {
  _ = access.viewer(db, user)
  sitting_out = db.seats.all().to_list().filter(((_, seat)) => seat.status is :sitting_out)
  Roster {
    playing: turns.order(db).map(id => player(db, id)),
    away: away(db)
      .map(id => Absentee { player: player(db, id), returns_at: return_time(db, id) })
      .sorted_by(it => it.player.name),
    sitting_out: sitting_out.map(((id, _)) => player(db, id)).sorted_by(it => it.name),
  }
}

pub fn playing_or_away(db: State) -> List<Text> {
  db.seats.all().to_list().filter(((_, seat)) => seat.status is :playing).map(((id, _)) => id)
}

fn away(db: State) -> List<Text> { db.time_away.all().keys().filter(id => db.is_away(id)) }

fn return_time(db: State, id: Str) -> Moment? {
  if db.time_away.get(id) is some(:started(booking)) { booking.returns_at } else { none }
}

// Lets a newcomer in, brings back a player who is away or sitting out, or sits one out.
export mutation set_playing(_: Staff, edit db: State, edit tx: Tx, id: Text, is_playing: Bool) {
  member = tx.members.get(id) else fail calls.not_found("There's no such person.")
  if member.invited {
    fail calls.invalid("They'll start playing when they accept the invitation.")
  }

  if not is_playing { return sit_out(edit db, id) }
  if roles.with_rank(member.role) is not :player {
    fail calls.invalid("A quizmaster can't play, since they give the answers.")
  }

  if member.disabled {
    fail calls.invalid("Their account is disabled. Enable it first.")
  }

  seat = db.seats.get(id) else Seat { status: :playing, since: tx.now }
  db.seats.put(id, Seat { ..seat, status: :playing })
  db.set_time_away(id, db.time_away_at(id, tx.now)?.once_back())
}

pub fn sit_out(edit db: State, id: Str) {
  db.time_away.remove(id)
  _ = db.seats.update(id, seat => {
    if seat.status is :playing { seat.status = :sitting_out }
  })
}

// Until someone accepts their invitation, a seat is kept for them if their role is player.
pub fn seat_invitee(edit db: State, tx: Tx, id: Str, role: Role) {
  if role is :player {
    db.seats.put(id, Seat { status: :invited, since: db.seats.get(id)?.since else tx.now })
  } else {
    db.seats.remove(id)
  }
}

// An invited player only starts taking turns once they can sign in.
pub fn accept_invitation(edit db: State, tx: Tx, id: Str) {
  member = tx.members.get(id) else return
  if member.disabled or roles.with_rank(member.role) is not :player { return }
  _ = db.seats.update(id, seat => {
    if seat.status is :invited { seat.status = :playing }
  })
}
