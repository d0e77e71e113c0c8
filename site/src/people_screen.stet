// The quizmasters' list of accounts. For anyone else the query is refused, and they get the error
// page.
import fields
import icons { Icon }
import locale
import extra/data_table
import widgets/menus
import widgets/toasts
import ../../src/account
import ../../src/people { Person, Withdrawn }
import ../../src/roles { Role }
import ../../src/roster
import ./invite_dialog { InviteDialog }
import ./layout { Shell }

// Those who need a quizmaster's attention come first.
table Place   | label: Str    | tone: Literal {
  waiting     | "Waiting"     | "warning"
  playing     | "Playing"     | "success"
  away        | "Away"        | ""
  sitting_out | "Sitting out" | ""
  invited     | "Invited"     | ""
  admin       | "Admin"       | "primary"
  quizmaster  | "Quizmaster"  | "primary"
  disabled    | "Disabled"    | "danger"
}

fn place_of(person: Person) -> Place {
  if person.is_disabled { return :disabled }
  if person.is_invited { return :invited }
  match (person.role, person.seat) {
    (:admin, _) => :admin
    (:quizmaster, _) => :quizmaster
    (:player, none) => :waiting
    (:player, some(:playing)) => if person.is_away { :away } else { :playing }
    (:player, some(_)) => :sitting_out
  }
}

table to_be(role: Role) -> Str {
  :player     => "to be a player"
  :quizmaster => "to be a quizmaster"
  :admin      => "to be an admin"
}

fn invitation_of(person: Person) -> Text { "{Place.invited.label} {to_be(person.role)}" }

fn status_of(person: Person) -> Text {
  if place_of(person) is :invited { invitation_of(person) } else { place_of(person).label }
}

data PersonRow { name: Text, email: Text, status: Text }

PersonRow is fields.Fields

view PeopleScreen() at "/people" in Shell {
  live everyone = await Server.people.list()
  live me = await Server.account.me()
  live rows = @everyone
    .sorted_by(person => (Int(place_of(person)), person.name))
    .map(person => PersonRow { name: person.name, email: person.email, status: status_of(person) })

  live columns = [
    data_table.column("name", "Name", width: 150, cell_class: "wraps"),
    data_table.column("email", "Email", cell_class: "wraps"),
    data_table.column("status", "Status", width: 140, cell_class: "wraps"),
    data_table.actions_column("Actions", width: 240),
  ]
  live table = data_table.table(@rows, row => row.email, @columns, is_paged: false)
  var is_inviting = false

  <title>"People · Set the Line"</title>
  <header>
    <hgroup>
      <h1>"People"</h1>
      <p>"Players book their own time away. Anyone whom you sit out has to be let back in."</p>
    </hgroup>
    <button class="primary" on.click={@is_inviting = true}>
      <Icon name={icons.user_plus}/>"Invite someone"
    </button>
  </header>
  <data_table.Table table={@table} label="People">
    view cell(row, field) {
      person = @everyone.first_where(it => it.email == row.email) else return
      match field {
        "name" | "email" => "{@table.cell_text(row, field)}"
        "status" => <StatusBadges person={person}/>
        else => <PersonActions person={person} is_admin={@me.is_admin}/>
      }
    }
  </data_table.Table>
  if @is_inviting {
    <InviteDialog is_admin={@me.is_admin} on.close={@is_inviting = false}/>
  }
}

// Tells a quizmaster, on the first screen, that someone is waiting.
pub view NewcomerNotice() {
  live everyone = Server.people.list()
  live waiting = (@everyone else []).count(person => place_of(person) is :waiting)

  if @waiting > 0 {
    <p class="alert warning">
      <a href="/people">"{@waiting.with_noun("person is", "people are")} waiting to be let in."</a>
    </p>
  }
}

view StatusBadges(person: Person) {
  <div class="badges">
    <span class="badge {place_of(person).tone}">{status_of(person)}</span>
    if person.is_disabled and person.is_invited {
      <span class="badge">{invitation_of(person)}</span>
    }
  </div>
}

view PersonActions(person: Person, is_admin: Bool) {
  <div class="row actions">
    match place_of(person) {
      :waiting => <SeatButton person={person} verb="Let in" is_playing={true}/>
      :sitting_out => <SeatButton person={person} verb="Bring back" is_playing={true}/>
      :away => {
        <SeatButton person={person} verb="Bring back" is_playing={true}/>
        <SeatButton person={person} verb="Sit out" is_playing={false}/>
      }
      :playing => <SeatButton person={person} verb="Sit out" is_playing={false}/>
      else => {}
    }
    if person.may_change { <AccountMenu person={person} is_admin={is_admin}/> }
  </div>
}

view SeatButton(person: Person, verb: Str, is_playing: Bool) {
  <button
    class="small"
    aria-label="{verb} {person.email}"
    on.click={await Server.roster.set_playing(person.id, is_playing)}
  >
    {verb}
  </button>
}

view AccountMenu(person: Person, is_admin: Bool) {
  <menus.Menu class="ghost icon small" aria-label="More for {person.email}">
    view label() { <Icon name={icons.ellipsis}/> }
    for role in Role.all.filter(it => is_admin and it != person.role) key role {
      <menus.MenuItem on.click={set_role(person.id, role)}>"Make {role.name}"</menus.MenuItem>
    }
    <menus.MenuItem on.click={set_disabled(person.id, not person.is_disabled)}>
      if person.is_disabled { "Enable account" } else { "Disable account" }
    </menus.MenuItem>
    if person.is_invited {
      <menus.MenuItem on.click={Server.people.withdraw(person.id)}>
        "Withdraw invitation"
      </menus.MenuItem>
    }
  </menus.Menu>
}

// These are outside any view, so that they still say what was withdrawn once the menu has closed.
action set_role(id: Text, role: Role) {
  overlap if running

  announce(await Server.people.set_role(id, role))
}

action set_disabled(id: Text, is_disabled: Bool) {
  overlap if running

  announce(await Server.people.set_disabled(id, is_disabled))
}

// It stays until it's dismissed, since those addresses are no longer on the screen.
fn announce(withdrawn: [Withdrawn]) {
  if withdrawn.is_empty() { return }
  count = withdrawn.size.with_noun("invitation was", "invitations were")
  whose = locale.list(withdrawn.map(it => "{it.name} ({it.email}) {to_be(it.role)}"))
  toasts.show(
    "{count} withdrawn: {whose}. You can invite them again.",
    kind: :warning,
    duration: 0s,
  )
}
