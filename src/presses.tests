// The side that's saved is the last one that was pressed, or the screen says that it wasn't saved.
import test_tabs { BrowserTab, css }
import server/scenarios { wait }
import ./main { play }
import ./office { Office, answer, choose, close, look, office, points, post, set_line }

with scenarios, test_tabs

fn says_chose(tab: BrowserTab, side: Str) -> Bool {
  tab.is_visible("You chose {side}. Only you can see that.")
}

test "a change of mind is saved on a slow connection, and after being offline" {
  play(() => {
    Office { quinn, ann, bo, cy } = office()
    set_line(ann, post(quinn), 100)
    (bos_tab, cys_tab) = (bo.open_tab("/"), cy.open_tab("/"))
    for side in ["Over", "Under", "Over"] {
      bos_tab.set_network(:late_request(2s), optional: true)
      bos_tab.click(side)
    }

    cys_tab.set_network(:offline)
    for side in ["Under", "Over", "Under"] { cys_tab.click(side) }
    cys_tab.set_network(:ok)
    wait(1m)
    expect says_chose(bos_tab, "over") and says_chose(cys_tab, "under")

    close(quinn, 1)
    answer(quinn, 1, 120)
    expect points(quinn) == [("ann", 0), ("bo", 1), ("cy", -1)]
  })
}

test "a press that arrives after the close is refused, and the screen says so" {
  play(() => {
    Office { quinn, ann, bo, .. } = office()
    set_line(ann, post(quinn), 100)
    choose(bo, 1, :under)
    tab = bo.open_tab(each("/", "/questions/1"))
    tab.set_network(:offline)
    tab.click("Over")
    close(quinn, 1)
    tab.set_network(:ok)
    wait(1m)
    expect tab.has_text(css("body"), "This question has closed.")
    expect look(bo, 1).my_side == :under and tab.texts(css(".camp.under .name")) == ["bo"]
  })
}
