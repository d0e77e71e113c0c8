// A small league for the scenes, and short ways to play in it.
import server/scenarios { TestClient }
import ./people { invited }
import ./quizmaster { Terms }
import ./state { Title, Wording }

// Quinn is the quizmaster. The players joined, and so take their first turns, in this order.
pub data Office { quinn: TestClient, ann: TestClient, bo: TestClient, cy: TestClient }

pub fn office() -> Office {
  Office {
    quinn: invited("quinn", :quizmaster).0,
    ann: invited("ann").0,
    bo: invited("bo").0,
    cy: invited("cy").0,
  }
}

pub fn terms(title: Title, closes_in: Duration = 24h) -> Terms {
  Terms { wording: Wording { title, unit: "lunches" }, closes_at: Clock.now() + closes_in }
}

pub fn post(quizmaster: TestClient, title: Title = "Lunches?", closes_in: Duration = 24h) -> Int {
  quizmaster.send(Server.quizmaster.post(terms(title, closes_in)))
}
