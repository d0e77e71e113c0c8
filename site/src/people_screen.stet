// The quizmasters' list of accounts. For anyone else the query is refused, and they get the error
// page.
import fields
import icons { Icon }
import extra/data_table
import widgets/menus
import ../../src/account
import ../../src/people { Person }
import ../../src/roles { Role }
import ../../src/roster
import ./invite_dialog { InviteDialog }
import ./layout { Shell }

// Those who need a quizmaster's attention come first.
table Place   | label: Str    | tone: Literal {
  waiting     | "Waiting"     | "warning"
  playing     | "Playing"     | "success"
  away        | "Away"        | ""
  sitting_out | "Sitting out" | ""
  invited     | "Invited"     | ""
  admin       | "Admin"       | "primary"
  quizmaster  | "Quizmaster"  | "primary"
  disabled    | "Disabled"    | "danger"
}

fn place_of(person: Person) -> Place {
  if person.is_disabled { return :disabled }
  if person.is_invited { return :invited }
  match (person.role, person.seat) {
    (:admin, _) => :admin
    (:quizmaster, _) => :quizmaster
    (:player, none) => :waiting
    (:player, some(:playing)) => if person.is_away { :away } else { :playing }
    (:player, some(_)) => :sitting_out
  }
}

data PersonRow { name: Text, email: Text, status: Text }

PersonRow is fields.Fields

view PeopleScreen() at "/people" in Shell {
  live everyone = await Server.people.list()
  live me = await Server.account.me()
  live rows = @everyone
    .sorted_by(person => (Int(place_of(person)), person.name))
    .map(person => PersonRow {
      name: person.name,
      email: person.email,
      status: place_of(person).label,
    })

  live columns = [
    data_table.column("name", "Name"),
    data_table.column("email", "Email"),
    data_table.column("status", "Status"),
    data_table.actions_column("Actions", width: 250),
  ]
  live table = data_table.table(@rows, row => row.email, @columns, is_paged: false)
  var is_inviting = false

  <title>"People · Set the Line"</title>
  <header>
    <hgroup>
      <h1>"People"</h1>
      <p>"Players book their own time away. Anyone whom you sit out has to be let back in."</p>
    </hgroup>
    <button class="primary" on.click={@is_inviting = true}>
      <Icon name={icons.user_plus}/>"Invite someone"
    </button>
  </header>
  <data_table.Table table={@table} label="People">
    view cell(row, field) {
      person = @everyone.first_where(it => it.email == row.email) else return
      match field {
        "name" | "email" => "{@table.cell_text(row, field)}"
        "status" => <span class="badge {place_of(person).tone}">{row.status}</span>
        else => <PersonActions person={person} is_admin={@me.is_admin}/>
      }
    }
  </data_table.Table>
  if @is_inviting {
    <InviteDialog is_admin={@me.is_admin} on.close={@is_inviting = false}/>
  }
}

// Tells a quizmaster, on the first screen, that someone is waiting.
pub view NewcomerNotice() {
  live everyone = Server.people.list()
  live waiting = (@everyone else []).count(person => place_of(person) is :waiting)

  if @waiting > 0 {
    <p class="alert warning">
      <a href="/people">"{@waiting.with_noun("person is", "people are")} waiting to be let in."</a>
    </p>
  }
}

view PersonActions(person: Person, is_admin: Bool) {
  <div class="row actions">
    match place_of(person) {
      :waiting => <SeatButton person={person} verb="Let in" is_playing={true}/>
      :sitting_out => <SeatButton person={person} verb="Bring back" is_playing={true}/>
      :away => {
        <SeatButton person={person} verb="Bring back" is_playing={true}/>
        <SeatButton person={person} verb="Sit out" is_playing={false}/>
      }
      :playing => <SeatButton person={person} verb="Sit out" is_playing={false}/>
      else => {}
    }
    if person.may_change { <AccountMenu person={person} is_admin={is_admin}/> }
  </div>
}

view SeatButton(person: Person, verb: Str, is_playing: Bool) {
  <button
    class="small"
    aria-label="{verb} {person.email}"
    on.click={await Server.roster.set_playing(person.id, is_playing)}
  >
    {verb}
  </button>
}

view AccountMenu(person: Person, is_admin: Bool) {
  <menus.Menu class="ghost icon small" aria-label="More for {person.email}">
    view label() { <Icon name={icons.ellipsis}/> }
    for role in Role.all.filter(it => is_admin and it != person.role) key role {
      <menus.MenuItem on.click={Server.people.set_role(person.id, role)}>
        "Make {role.name}"
      </menus.MenuItem>
    }
    <menus.MenuItem on.click={Server.people.set_disabled(person.id, not person.is_disabled)}>
      if person.is_disabled { "Enable account" } else { "Disable account" }
    </menus.MenuItem>
    if person.is_invited {
      <menus.MenuItem on.click={Server.people.withdraw(person.id)}>
        "Withdraw invitation"
      </menus.MenuItem>
    }
  </menus.Menu>
}
