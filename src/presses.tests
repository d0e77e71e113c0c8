// The side that's saved is the last one that was pressed, or the screen says that it wasn't saved.
import calls { Edit }
import random
import test_server { NetworkMode }
import test_tabs { BrowserTab, css }
import server/scenarios { becomes_true, wait }
import ./main { play }
import ./office {
  Office, answer, choose, close, look, office, office_with_line, points, post, set_line,
}
import ./playing
import ./state { Side }

with scenarios, test_tabs

fn says_chose(tab: BrowserTab, side: Str) -> Bool {
  tab.is_visible("You chose {side}. Only you can see that.")
}

test "a change of mind is saved on a slow connection, and after being offline" {
  play(() => {
    Office { quinn, bo, cy, .. } = office_with_line()
    (bos_tab, cys_tab) = (bo.open_tab("/"), cy.open_tab("/"))
    for side in ["Over", "Under", "Over"] {
      bos_tab.set_network(:late_request(2s), optional: true)
      bos_tab.click(side)
    }

    cys_tab.set_network(:offline)
    for side in ["Under", "Over", "Under"] { cys_tab.click(side) }
    expect cys_tab.texts(css("[aria-pressed=true]")) == ["Under"]
    expect cys_tab.is_visible("Saving your choice of under…") and not says_chose(cys_tab, "under")
    cys_tab.set_network(:ok)
    wait(1m)
    expect says_chose(bos_tab, "over") and says_chose(cys_tab, "under")

    close(quinn, 1)
    answer(quinn, 1, 120)
    expect points(quinn) == [("ann", 0), ("bo", 1), ("cy", -1)]
  })
}

test "a press that arrives after the close is refused, and the screen says so" {
  play(() => {
    Office { quinn, bo, .. } = office_with_line()
    choose(bo, 1, :under)
    tab = bo.open_tab(each("/", "/questions/1"))
    tab.set_network(:offline)
    tab.click("Over")
    close(quinn, 1)
    tab.set_network(:ok)
    wait(1m)
    expect tab.has_text(css("body"), "This question has closed.")
    expect look(bo, 1).my_side == :under and tab.texts(css(".camp.under .name")) == ["bo"]
  })
}

test "a card that has moved to the latest results doesn't name a press that came too late" {
  play(() => {
    Office { quinn, bo, .. } = office_with_line()
    choose(bo, 1, :under)
    tab = bo.open_tab("/")
    tab.set_network(:offline)
    tab.click("Over")
    close(quinn, 1)
    answer(quinn, 1, 120)
    tab.set_network(:ok)
    wait(1m)
    expect tab.has_text(css("#notices"), "This question has closed.")
    expect tab.texts(css("h2 ~ article .camp.under .name")) == ["bo"]
    expect not tab.has_text(css("main"), "Your last press")
    expect points(quinn) == [("ann", 1), ("bo", -1), ("cy", 0)]
  })
}

test "a press that never arrives is said not to be saved, though the page can't cancel it" {
  play(() => {
    Office { bo, .. } = office_with_line()
    choose(bo, 1, :under)
    tab = bo.open_tab("/")
    tab.set_network(:lost_request(test_server.every_time))
    tab.click("Over")
    wait(2m)
    expect says_chose(tab, "under") and tab.has_text(css("body"), "wasn't saved")
  })
}

test "a choice that's overtaken by a move of the line isn't saved" {
  play(() => {
    league = office_with_line()
    tab = league.bo.open_tab("/")
    tab.set_network(:late_request(2s))
    tab.click("Over")
    _ = league.ann.send(Server.playing.move_line(1, Edit.of(100, 900)))
    expect becomes_true(9s, () => tab.has_text(css("body"), "The line has moved."))
    expect look(league.bo, 1).my_side is none
  })
}

test "a press is stopped once if the line has moved on the chooser's screen" {
  play(() => {
    league = office_with_line()
    tab = league.bo.open_tab("/")
    _ = league.ann.send(Server.playing.move_line(1, Edit.of(100, 900)))
    expect becomes_true(5s, () => tab.texts(css(".line strong")) == ["900"])
    tab.click("Over")
    expect tab.has_text(css("body"), "this has changed") and look(league.bo, 1).my_side is none
    tab.click("Over")
    expect look(league.bo, 1).my_side == :over
  })
}

test "presses that arrive after the line has moved are refused, and the next one is saved" {
  play(() => {
    Office { ann, bo, .. } = office_with_line()
    tab = bo.open_tab("/")
    tab.set_network(:offline)
    for side in ["Over", "Under", "Over"] { tab.click(side) }
    _ = ann.send(Server.playing.move_line(1, Edit.of(100, 900)))
    tab.set_network(:ok)
    wait(1m)
    expect tab.has_text(css("body"), "The line has moved.") and look(bo, 1).my_side is none
    expect tab.is_visible("Your last press, Over, wasn't saved.")
    expect tab.count(css("[aria-pressed=true]")) == 0

    tab.click("Over")
    expect says_chose(tab, "over") and not tab.has_text(css("body"), "wasn't saved")
  })
}

test "once a player has chosen on a line that moved, their change of mind isn't stopped" {
  play(() => {
    Office { ann, bo, .. } = office_with_line()
    tab = bo.open_tab("/")
    _ = ann.send(Server.playing.move_line(1, Edit.of(100, 900)))
    wait(5s)
    for side in ["Over", "Over", "Under"] { tab.click(side) }
    expect says_chose(tab, "under")
  })
}

test "a press from before a reload doesn't overtake one from after it" {
  play(() => {
    tab = office_with_line().bo.open_tab("/")
    tab.set_network(:late_request(each(1s, 25s)))
    tab.click("Over")
    tab.reload()
    tab.click("Under")
    wait(1m)
    expect says_chose(tab, "under")
  })
}

test "changing sides on another device isn't taken for a press that wasn't saved" {
  play(() => {
    Office { bo, .. } = office_with_line()
    tab = bo.open_tab("/")
    tab.click("Over")
    choose(bo, 1, :under)
    wait(5s)
    expect says_chose(tab, "under") and not tab.has_text(css("body"), "wasn't saved")
  })
}

// ## Random presses

fn button(number: Int, side: Side) -> Text {
  css("[aria-label='Question {number}'] .side.{side.name}")
}

fn press(tab: BrowserTab, edit rng: random.Rng, target: Str) {
  match rng.below(3) {
    0 => tab.click(target)
    1 => tab.double_click(target)
    else => tab.press_in(target, "enter")
  }
}

// The page gets over each of these by itself, so long as it's offline for under 30 seconds.
const hiccups: List<NetworkMode> = [
  :ok, :offline, :late_request(2s), :late_request(9s), :late_reply(3s), :lost_request(1),
  :lost_reply(1), :repeat(4s),
]

const short_pauses = [0ms, 0ms, 200ms, 1s, 2_500ms]

test "on each question the last press is saved, however the requests are delayed or sent again" {
  set_time_limit(2m)
  play(() => {
    Office { quinn, ann, bo, cy } = office()
    for setter in [ann, bo] { set_line(setter, post(quinn), 100) }
    var rng = random.new(each(1..=30)), last_pressed = Map<Int, Side>()
    tab = cy.open_tab("/")
    for _ in 0..8 {
      (number, side) = (1 + rng.below(2), Side.all[rng.below(2)])
      tab.set_network(hiccups[rng.below(hiccups.size)], optional: true)
      press(tab, edit rng, button(number, side))
      last_pressed[number] = side
      wait(short_pauses[rng.below(short_pauses.size)])
    }

    tab.set_network(:ok)
    wait(1m)
    for number, side in last_pressed {
      expect look(cy, number).my_side == side
      expect tab.has_text(css("[aria-label='Question {number}']"), "You chose {side.name}.")
    }

    expect tab.texts(css("#notices, .alert")).join("") == ""
  })
}

// The page gives up on the last three, if they go on.
const faults: List<NetworkMode> = [
  :ok, :late_request(45s), :late_reply(45s), :repeat(45s), :offline,
  :lost_request(test_server.every_time), :lost_reply(test_server.every_time),
]

const long_pauses = [0s, 1s, 20s, 70s]

test "through outages and a close, the last press is saved or the screen says that it wasn't" {
  set_time_limit(2m)
  play(() => {
    Office { quinn, bo, .. } = office_with_line()
    var rng = random.new(each(1..=60)), side = Side.over
    tab = bo.open_tab("/")
    for _ in 0..5 {
      wait(long_pauses[rng.below(long_pauses.size)])
      tab.set_network(faults[rng.below(faults.size)], optional: true)
      side = Side.all[rng.below(2)]
      press(tab, edit rng, button(1, side))
    }

    wait(long_pauses[rng.below(long_pauses.size)])
    if rng.below(3) == 0 { close(quinn, 1) }
    tab.set_network(:ok)
    wait(2m)
    expect tab.has_text(css("main"), "wasn't saved") == (look(bo, 1).my_side != side)
  })
}
