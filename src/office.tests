// A small league for the scenes, and short ways to play in it.
import calls { Edit, Seen }
import test_tabs { BrowserTab, css }
import time
import server/scenarios { Checkpoint, OutgoingCall, TestClient, wait }
import ./people { invited }
import ./playing
import ./questions { ShownQuestion }
import ./quizmaster { Terms }
import ./state { Figure, Side, Title, Unit, Wording }
import ./roster
import ./standings
import ./time_away { Times }

// Quinn is the quizmaster. The players joined, and so take their first turns, in this order.
pub data Office { quinn: TestClient, ann: TestClient, bo: TestClient, cy: TestClient }

pub fn office() -> Office {
  Office {
    quinn: invited("quinn", :quizmaster).0,
    ann: invited("ann").0,
    bo: invited("bo").0,
    cy: invited("cy").0,
  }
}

// Ann has set a line of 100 on question 1.
pub fn office_with_line() -> Office {
  league = office()
  set_line(league.ann, post(league.quinn), 100)
  league
}

pub fn terms(title: Title, closes_in: Duration = 24h) -> Terms {
  Terms { wording: Wording { title, unit: "lunches" }, closes_at: Clock.now() + closes_in }
}

pub fn post(quizmaster: TestClient, title: Title = "Lunches?", closes_in: Duration = 24h) -> Int {
  quizmaster.send(Server.quizmaster.post(terms(title, closes_in)))
}

pub fn post_with_unit(quizmaster: TestClient, unit: Unit) -> Int {
  wording = Wording { title: "How many?", unit }
  quizmaster.send(Server.quizmaster.post(Terms { ..terms(wording.title), wording }))
}

pub fn look(viewer: TestClient, number: Int) -> ShownQuestion {
  viewer.send(Server.questions.one(number))
}

pub fn set_line(player: TestClient, number: Int, value: Figure) {
  player.send(Server.playing.set_line(number, Seen.of(look(player, number).wording), value))
}

pub fn choose(player: TestClient, number: Int, side: Side) {
  player.send(Server.playing.choose(number, Seen.of(look(player, number).line else 0), side))
}

pub fn turn_order(viewer: TestClient) -> List<Text> {
  viewer.send(Server.roster.list()).playing.map(player => player.name)
}

pub fn close(quizmaster: TestClient, number: Int) {
  quizmaster.send(Server.quizmaster.close(number))
}

pub fn call_off(quizmaster: TestClient, number: Int) {
  seen = Seen.of(look(quizmaster, number).phase)
  quizmaster.send(Server.quizmaster.call_off(number, seen, "The till broke."))
}

pub fn answer(quizmaster: TestClient, number: Int, value: Figure) {
  quizmaster.send(Server.quizmaster.answer(number, Seen.of(look(quizmaster, number).answer), value))
}

// A scene starts on Monday, just after 09:00.
pub type Day = monday | tuesday | wednesday | thursday | friday

pub fn on(day: Day, clock: Str) -> Moment {
  monday = time.parse("2027-03-01T{clock}:00Z") else panic("a time is written as 09:00")
  monday + 24h * Int(day)
}

// A scene takes most of a second to set up, so a due time can be that far past its minute.
pub fn wait_until(day: Day, clock: Str) { wait(on(day, clock) + 1s - Clock.now()) }

pub fn minute_of(at: Moment) -> Moment { at.round_down(1m) }

pub fn post_closing(quizmaster: TestClient, closes_at: Moment) -> Int {
  quizmaster.send(Server.quizmaster.post(Terms { ..terms("Lunches?"), closes_at }))
}

// Edits a question from an up-to-date screen. What isn't given stays as it is.
pub fn revise(
  quizmaster: TestClient,
  number: Int,
  title: Title? = none,
  closes_at: Moment? = none,
) {
  shown = look(quizmaster, number)
  seen = Terms { wording: shown.wording, closes_at: shown.closes_at }
  revised = Terms {
    wording: Wording { ..seen.wording, title: title else seen.wording.title },
    closes_at: closes_at else seen.closes_at,
  }

  _ = quizmaster.send(Server.quizmaster.revise(number, Edit.of(seen, revised)))
}

pub fn move_close(quizmaster: TestClient, number: Int, closes_at: Moment) {
  revise(quizmaster, number, closes_at: closes_at)
}

pub fn points(viewer: TestClient, season: Int? = none) -> List<(Text, Int)> {
  viewer.send(Server.standings.list(season))
    .map(row => (row.player.name, row.combined.record.points))
    .sorted()
}

// With no times, they go away now, until they say that they're back.
pub fn book(player: TestClient, from: Moment? = none, until: Moment? = none) {
  seen = player.send(Server.time_away.mine()).times
  _ = player.send(Server.time_away.book(Edit.of(seen, Times {
    starts_at: from,
    returns_at: until,
  })))
}

pub fn cancel_booking(player: TestClient) {
  player.send(Server.time_away.cancel(Seen.of(player.send(Server.time_away.mine()).times)))
}

pub fn come_back(player: TestClient) { player.send(Server.time_away.come_back()) }

// Their names and return times.
pub fn who_is_away(viewer: TestClient) -> List<(Text, Moment?)> {
  viewer.send(Server.roster.list()).away.map(it => (it.player.name, it.returns_at))
}

pub fn mails_to(name: Str, since: Checkpoint) -> List<OutgoingCall> {
  since.outgoing_calls("MAIL {name}@example.com")
}

// The questions whose lines they've been asked for, in order.
pub fn asked_for(name: Str, since: Checkpoint) -> List<Int> {
  wait(5s)
  mails_to(name, since).filter(mail => mail.contains("Your line is due by")).map(mail => {
    mail.body.lines().filter_map(line => line.cut_text("/questions/").1?.to_int())[0]
  })
}

// Plays a whole question on a line of 100, and returns its number.
pub fn Office.play_question(
  self,
  setter: TestClient,
  over: [TestClient] = [],
  under: [TestClient] = [],
  outcome: Figure = 120,
  title: Title = "Lunches?",
) -> Int {
  number = post(@quinn, title)
  set_line(setter, number, 100)
  for player in over { choose(player, number, :over) }
  for player in under { choose(player, number, :under) }
  close(@quinn, number)
  answer(@quinn, number, outcome)
  number
}

// Plays five questions, whose points were worked out by hand. Ed joins, and never plays.
//
//          setter   over      under     answer     ann  bo  cy  di
//   1      ann      bo cy di            over       -3   +1  +1  +1
//   2      bo       ann       cy di     under      -1   -1  +1  +1
//   3      cy       ann bo              exact hit   0    0   0
//   4      di       ann cy    bo        under      -1   +1  -1  +1
//   5      ann      bo                  called off
pub fn office_with_results() -> Office {
  (league, (di, _)) = (office(), invited("di"))
  Office { quinn, ann, bo, cy } = league
  _ = league.play_question(ann, over: [bo, cy, di], outcome: 120, title: "Soups?")
  _ = league.play_question(bo, over: [ann], under: [cy, di], outcome: 80, title: "Salads?")
  _ = league.play_question(cy, over: [ann, bo], outcome: 100, title: "Pies?")
  _ = league.play_question(di, over: [ann, cy], under: [bo], outcome: 99.5, title: "Teas?")
  call_off(quinn, league.play_question(ann, over: [bo], title: "Buns?"))
  _ = invited("ed")
  league
}

// The numbers of the cards under "Latest results".
pub fn latest_results(person: TestClient) -> List<Text> {
  person.open_tab("/").texts(css("h2 ~ article .eyebrow > :nth-child(2)"))
}

// A table's rows, with a space between the cells. Avatars' initials are left out.
pub fn table_rows(tab: BrowserTab, within: Str, width: Int) -> List<Text> {
  cells = tab.texts(css("{within} td:not(:has(.name)), {within} td .name"))
  cells.chunks(width).map(row => row.join(" "))
}

// Browsers put a narrow space before AM and PM.
pub fn plain(texts: [Text]) -> List<Text> { texts.map(text => text.replace("\u{202f}", " ")) }
