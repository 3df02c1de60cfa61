import server/scenarios { anonymous }
import ./scenes { post_staff, hire, signed_in, with_server }

with scenarios

test "only an admin adds staff, and never another admin" {
  with_server(() => {
    (root, cora) = (signed_in("root"), hire("cora", "coordinator"))
    expect post_staff(anonymous(), "eve", "maintainer").status() == 401
    expect post_staff(cora, "eve", "maintainer").status() == 403
    expect post_staff(root, "eve", "admin").status() == 400
    expect post_staff(root, "cora", "maintainer").status() == 409
  })
}

test "someone who is removed loses access at once" {
  with_server(() => {
    (root, cora) = (signed_in("root"), hire("cora", "coordinator"))
    expect cora.delete("/staff/root").status() == 403
    expect root.delete("/staff/root").status() == 403
    expect root.delete("/staff/cora").status() == 204
    expect cora.put("/branches/stable", `{"supported":true}`).status() == 401
    expect root.delete("/staff/cora").status() == 404
  })
}

test "a new password ends the old one and its sessions" {
  with_server(() => {
    cora = hire("cora", "coordinator")
    changed = cora.post("/password", `{"old_password":"cora password","new_password":"hers alone"}`)
    expect cora.post("/logout", "").status() == 401
    expect cora.with_login(changed).post("/logout", "").status() == 204
    expect anonymous().post("/login", "name=cora&password=cora+password", :form).status() == 401
    expect anonymous().post("/login", "name=cora&password=hers+alone", :form).status() == 200
  })
}
