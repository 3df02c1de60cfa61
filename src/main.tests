// These tests run the real server on a simulated network, disk and clock.
import server/scenarios { TestClient, anonymous, as_user, kill, start, stored_rows }

fn with_server(scene: fn()) {
  scenarios.run(main, settings: ["ADMIN_NAME=root", "ADMIN_PASSWORD=root password"], scene)
}

fn log_in(name: Str) -> TestClient {
  as_user(name)
    .with_login(anonymous().post("/login", "name={name}&password={name}+password", :form))
}

test "a branch can only be set by someone who is signed in" with scenarios {
  with_server(() => {
    expect anonymous().put("/branches/stable", `{"supported":true}`).status() == 401
    root = log_in("root")
    expect root.put("/branches/stable", `{"supported":true}`).status() == 204
    expect root.put("/branches/-stable", `{"supported":true}`).status() == 404
    expect root.post("/logout", "").status() == 204
    expect root.put("/branches/stable", `{"supported":true}`).status() == 401
  })
}
