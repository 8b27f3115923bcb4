// The people and the cook-off that most scenes start from.
import server/scenarios { TestClient }
import ./account { joined }
import ./cook_offs { Details }

// Ann organizes it, and Bo and Cy have joined.
pub data Event { id: Text, code: Text, ann: TestClient, bo: TestClient, cy: TestClient }

pub fn gathered() -> Event {
  ann = joined("Ann")
  id = ann.send(Server.cook_offs.host(Details { title: "Chili Friday", description: "At noon" }))
  code = copy ann.send(Server.cook_offs.overview(id)).code
  Event { id, code, ann, bo: guest("Bo", code), cy: guest("Cy", code) }
}

// Someone who signs up, and joins the cook-off that has this code.
pub fn guest(name: Str, code: Str) -> TestClient {
  client = joined(name)
  _ = client.send(Server.cook_offs.join(code))
  client
}
