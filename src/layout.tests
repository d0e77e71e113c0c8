// These measure the page, so they run in Chromium.
import calls { Edit }
import test_tabs { BrowserTab, css }
import server/scenarios { TestClient }
import ./account { UserName, joined_at, signed_in }
import ./main { play }
import ./office { Office, book, choose, close, look, office, on, post, post_with_unit, set_line }
import ./people { id_of, invited }
import ./roster
import ./state { Unit }

with scenarios

fn rename(person: TestClient, name: UserName) {
  _ = person.send(Server.account.rename(Edit.of(person.send(Server.account.me()).name, name)))
}

fn is_in_window(tab: BrowserTab, target: Str, width: Int) -> Bool {
  box = tab.bounding_box(target)
  box.x >= 0.0 and box.x + box.width <= F64(width)
}

test "a long name leaves all of Sign out in the window" with test_tabs {
  play(() => {
    Office { quinn, bo, .. } = office()
    rename(quinn, "Alexandra Featherstonehaugh-Smith")
    rename(bo, "W".repeat(100))
    tab = each(quinn, bo).open_tab("/")
    for width in [390, 900, 1_280] {
      tab.resize(width, 800)
      expect is_in_window(tab, "Sign out", width)
    }
  })
}

// The widest letter with nowhere to break, many short words, and a script that runs the other way.
const longest_names: List<Text> = ["W".repeat(100), "Wm W ".repeat(20), "ש".repeat(100)]

// These include both sides of the width at which the links move to the bottom.
const widths = [320, 390, 640, 700, 768, 769, 800, 900, 1_024, 1_280]

test "every screen fits the window, with the longest names that are allowed" with test_tabs {
  set_time_limit(4m)
  play(() => {
    league = office()
    Office { quinn, ann, bo, cy } = league
    _ = league.play_question(ann, over: [bo], under: [cy])
    set_line(bo, post(quinn), 100)
    choose(ann, 2, :over)
    _ = post(quinn)
    quinn.send(Server.roster.set_playing(id_of(quinn, "ann"), false))
    book(bo, until: on(:friday, "09:00"))
    name = longest_names[each(0..longest_names.size)]
    for person in [quinn, ann, bo, cy] { rename(person, name) }

    // A quizmaster's header has the most in it.
    tab = quinn.open_tab("/")
    addresses: List<Text> = [
      "/", "/questions/1", "/questions/2", "/questions/3", "/questions/3/edit", "/post",
      "/standings", "/results", "/players/{id_of(quinn, "bo")}", "/people", "/rules", "/account",
    ]

    var misfits = List<Text>()
    for address in addresses {
      tab.visit(address)
      for width in widths {
        tab.resize(width, 800)
        if tab.overflows_horizontally(css("html, .shell > header, .shell > header nav"))
            or not is_in_window(tab, "Sign out", width) {
          misfits.push("{address} at {width}")
        }
      }
    }

    // Only a player has these forms, and the button for coming back.
    own_tab = bo.open_tab("/")
    for address in ["/", "/account"] {
      own_tab.visit(address)
      for width in widths {
        own_tab.resize(width, 800)
        if own_tab.overflows_horizontally(css("html")) { misfits.push("bo's {address} at {width}") }
      }
    }

    expect misfits.join(", ") == ""
  })
}

// ## Typing a line or an answer

test "a long unit leaves room for the number that's being typed" with test_tabs {
  play(() => {
    Office { quinn, ann, .. } = office()
    _ = post_with_unit(quinn, "members who made a withdrawal")
    tab = ann.open_tab("/")
    tab.resize(1_280, 800)
    tab.type("Your line", "125000")
    expect not tab.overflows_horizontally("Your line")
  })
}

// There's none, a short one, many words, the widest letter, and letters that are wider still.
const units: List<Unit> = [
  "",
  "lunches",
  "members who made a withdrawal",
  "W".repeat(30),
  "\u{1F4B7}".repeat(30),
]

// At 900 the aside has just moved beside the question.
const form_widths = [320, 480, 800, 900, 1_280]

// Types the longest figure in that field, and returns the widths at which it or the unit is cut.
fn unreadable_at(tab: BrowserTab, field: Str, unit: Str) -> List<Int> {
  tab.type(field, "-999,999,999,999.999")
  var misfits = List<Int>()
  for width in form_widths {
    tab.resize(width, 800)
    if tab.overflows_horizontally(css("html, dialog, form, form *"))
        or not is_in_window(tab, field, width) {
      misfits.push(width)
    }

    if unit.is_empty() { continue }
    label = css("form span", text: unit)
    if not is_in_window(tab, label, width)
        or tab.bounding_box(label).overlaps(tab.bounding_box(field)) {
      misfits.push(width)
    }
  }

  misfits
}

test "any figure and any unit can be read whole, wherever a line or an answer is typed"
    with test_tabs {
  set_time_limit(4m)
  play(() => {
    Office { quinn, ann, .. } = office()
    unit = units[each(0..units.size)]
    _ = post_with_unit(quinn, unit)
    anns_tab = ann.open_tab("/")
    expect unreadable_at(anns_tab, "Your line", unit) == []
    anns_tab.click("Set the line")
    anns_tab.click("How many?")
    anns_tab.click("Move the line")
    expect unreadable_at(anns_tab, "New line", unit) == []
    anns_tab.close()

    close(quinn, 1)
    tab = quinn.open_tab("/")
    expect unreadable_at(tab, "The answer", unit) == []
    tab.click("Settle")
    tab.visit("/questions/1")
    tab.click("Correct the answer")
    expect unreadable_at(tab, "The answer", unit) == []
    expect look(ann, 1).line == -999_999_999_999.999 and look(ann, 1).answer == look(ann, 1).line

    for screen in ["/", "/questions/1/again", "/results", "/players/{id_of(quinn, "ann")}"] {
      tab.visit(screen)
      for width in [320, 800, 1_280] {
        tab.resize(width, 800)
        expect not tab.overflows_horizontally(css("html"))
      }
    }
  })
}

// ## Addresses

test "a quizmaster can tell two look-alike addresses apart before letting either in"
    with test_tabs {
  play(() => {
    quinn = office().quinn
    emails: List<Text> = [
      "alexandra.fenwick@northern-pensions.example",
      "alexandra.fenwick@northern-pensions.evil.example",
      "{"w".repeat(60)}@{"w".repeat(31)}.example",
    ]

    for email in emails { _ = joined_at(email, "Alexandra Fenwick") }
    tab = quinn.open_tab("/people")
    for width in [320, 800, 1_280, 1_920] {
      tab.resize(width, 1_200)
      for email in emails {
        cell = css("td", text: email)
        expect is_in_window(tab, cell, width) and not tab.overflows_horizontally(cell)
        expect is_in_window(tab, "Let in {email}", width)
      }
    }
  })
}

// An address has up to 254 bytes, of which 64 come before the @.
fn longest_address(letter: Str) -> Text {
  "{letter.repeat(64)}@{"w".repeat(63)}.{"w".repeat(63)}.{"w".repeat(53)}.example"
}

// A cell that's cut off overflows, and so does a table that has to be scrolled.
const people_parts = "html, main, main :has(table), td, td *"

test "nothing on People is cut off, whatever the names, addresses and statuses" with test_tabs {
  set_time_limit(4m)
  play(() => {
    (admin, name) = (signed_in("admin"), longest_names[each(0..longest_names.size)])
    (_, (ann, _)) = (invited("mo", :admin), invited("ann"))
    book(ann)
    _ = joined_at(longest_address("m"), name)
    admin.send(Server.people.invite(name, longest_address("w"), :quizmaster))
    invitee = admin.send(Server.people.list()).filter(it => it.is_invited)[0].id
    _ = admin.send(Server.people.set_disabled(invitee, true))

    tab = admin.open_tab("/people")
    var misfits = List<Int>()
    for width in widths[..] + [641, 1_920] {
      tab.resize(width, 2_000)
      expect tab.is_visible(longest_address("m")) and tab.is_visible(longest_address("w"))
      buttons = ["Let in {longest_address("m")}", "Bring back ann@example.com"]
      if tab.overflows_horizontally(css(people_parts))
          or not buttons.all(it => is_in_window(tab, it, width)) {
        misfits.push(width)
      }
    }

    expect misfits == []

    // Nor is an address whose invitation has been withdrawn.
    tab.click("More for mo@example.com")
    tab.click("Disable account")
    tab.resize(320, 800)
    expect tab.has_text(css(".toast"), longest_address("w"))
      and is_in_window(tab, css(".toast"), 320)
    expect not tab.overflows_horizontally(css(".toast, .toast *"))
  })
}
