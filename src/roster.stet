// Who is in the league.
import server/backend { User }
import ./access
import ./account
import ./state { State }

pub data Player { key id: Text, name: Text }

pub fn player(db: State, id: Str) -> Player { Player { id, name: account.name_of(db, id) } }

pub data Roster { playing: List<Player>, away: List<Player> }

export query list(user: User, db: State) -> Roster {
  _ = access.viewer(db, user)
  seats = db.seats.all().to_list().sorted_by(((_, seat)) => seat.since)
  Roster {
    playing: seats.filter(((_, seat)) => seat.status is :playing).map(((id, _)) => player(db, id)),
    away: seats.filter(((_, seat)) => seat.status is :away).map(((id, _)) => player(db, id)),
  }
}

// An invited player only starts taking turns once they can sign in.
pub fn accept_invitation(edit db: State, id: Str) {
  _ = db.seats.update(id, seat => {
    if seat.status is :invited { seat.status = :playing }
  })
}
