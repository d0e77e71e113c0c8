// These measure the page, so they run in Chromium.
import calls { Edit }
import test_tabs { BrowserTab }
import server/scenarios { TestClient }
import ./account { UserName }
import ./main { play }
import ./office { Office, office }

with scenarios

fn rename(person: TestClient, name: UserName) {
  _ = person.send(Server.account.rename(Edit.of(person.send(Server.account.me()).name, name)))
}

fn is_in_window(tab: BrowserTab, target: Str, width: Int) -> Bool {
  box = tab.bounding_box(target)
  box.x >= 0.0 and box.x + box.width <= F64(width)
}

test "a long name leaves all of Sign out in the window" with test_tabs {
  play(() => {
    Office { quinn, bo, .. } = office()
    rename(quinn, "Alexandra Featherstonehaugh-Smith")
    rename(bo, "W".repeat(100))
    tab = each(quinn, bo).open_tab("/")
    for width in [390, 900, 1_280] {
      tab.resize(width, 800)
      expect is_in_window(tab, "Sign out", width)
    }
  })
}
