// Helpers for the tests that run the real server on a simulated network, disk and clock.
import json
import server/scenarios { Reply, TestClient, anonymous, as_user }
import ./main

pub fn with_server(scene: fn()) {
  scenarios.run(main.main, settings: ["ADMIN_NAME=boss", "ADMIN_PASSWORD=boss password"], scene)
}

pub fn log_in(name: Str) -> TestClient {
  as_user(name)
    .with_login(anonymous().post("/login", "name={name}&password={name}+password", :form))
}

// Each node is a code, or a code and its parent, as in "wa < au". Its name is its code in capitals.
pub fn define(client: TestClient, kind: Str, nodes: [Str]) -> Reply {
  items = nodes.map(node => {
    (code, parent) = node.cut_text(" < ")
    json.object().put("code", code).put("name", code.upper_ascii()).put("parent", parent).finish()
  })

  client.post("/hierarchies/{kind}", "\{\"nodes\":[{items.join(",")}]}")
}

// Adds someone with this role, and logs them in.
pub fn hire(name: Str, role: Str) -> TestClient {
  person = json.object().put("name", name).put("password", "{name} password").put("role", role)
  expect log_in("boss").post("/staff", person.finish()).status() == 201
  log_in(name)
}
