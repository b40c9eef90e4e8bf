// The team that most scenes start with.
import server/scenarios { TestClient }
import ../share/sizes { ChangeSize }
import ./account { signed_in }
import ./people { invited }
import ./reviews

// Ann, Bo and Cy are on the rota, and were invited in that order. The lead isn't on it.
pub data Team {
  lead: TestClient,
  ann: TestClient,
  bo: TestClient,
  cy: TestClient,
  ann_id: Text,
  bo_id: Text,
  cy_id: Text,
}

pub fn new_team() -> Team {
  ((ann, ann_id), (bo, bo_id), (cy, cy_id)) = (invited("ann"), invited("bo"), invited("cy"))
  Team { lead: signed_in("admin"), ann, bo, cy, ann_id, bo_id, cy_id }
}

// Enters a change, and returns its reviewer's name, or "nobody".
pub fn enter(author: TestClient, size: ChangeSize, title: Str = "A change") -> Text {
  author.send(Server.reviews.enter(title, none, size)).reviewer else "nobody"
}
