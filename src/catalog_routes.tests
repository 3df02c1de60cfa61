import server/scenarios { anonymous }
import ./scenes { hire, with_server }

with scenarios

test "only a coordinator sets a branch" {
  with_server(() => {
    (mia, cora) = (hire("mia", "maintainer"), hire("cora", "coordinator"))
    expect anonymous().put("/branches/stable", `{"supported":true}`).status() == 401
    expect mia.put("/branches/stable", `{"supported":true}`).status() == 403
    expect cora.put("/branches/stable", `{"supported":true}`).status() == 204
    expect cora.put("/branches/-stable", `{"supported":true}`).status() == 404
    expect cora.post("/logout", "").status() == 204
    expect cora.put("/branches/stable", `{"supported":true}`).status() == 401
  })
}
