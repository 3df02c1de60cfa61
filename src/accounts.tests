import server/scenarios { anonymous, start }
import ./scenes { post_staff, hire, signed_in, with_server }

with scenarios

test "only an admin adds staff, and never another admin" {
  with_server(() => {
    (root, cora) = (signed_in("root"), hire("cora", "coordinator"))
    expect post_staff(anonymous(), "eve", "maintainer").status() == 401
    expect post_staff(cora, "eve", "maintainer").status() == 403
    expect post_staff(root, "eve", "admin").status() == 400
    expect post_staff(root, "cora", "maintainer").status() == 409
  })
}

test "someone who is removed loses access at once" {
  with_server(() => {
    (root, cora) = (signed_in("root"), hire("cora", "coordinator"))
    expect cora.delete("/staff/root").status() == 403
    expect root.delete("/staff/root").status() == 403
    expect root.delete("/staff/cora").status() == 204
    expect cora.put("/branches/stable", `{"supported":true}`).status() == 401
    expect root.delete("/staff/cora").status() == 404
  })
}

test "a new password ends the old one and its sessions" {
  with_server(() => {
    cora = hire("cora", "coordinator")
    changed = cora.post("/password", `{"old_password":"cora password","new_password":"hers alone"}`)
    expect cora.post("/logout", "").status() == 401
    expect cora.with_login(changed).post("/logout", "").status() == 204
    expect anonymous().post("/login", "name=cora&password=cora+password", :form).status() == 401
    expect anonymous().post("/login", "name=cora&password=hers+alone", :form).status() == 200
  })
}

test "only an admin lists the staff, who include the admins and not those removed" {
  with_server(() => {
    (root, ann) = (signed_in("root"), hire("ann", "maintainer"))
    expect root.get("/staff").body
      == `{"staff":[{"name":"root","role":"admin"},{"name":"ann","role":"maintainer"}]}`

    start(["ADMIN_NAME=bea", "ADMIN_PASSWORD=bea password", "REMOVE_ADMIN=root"])
    expect signed_in("bea").get("/staff").body
      == `{"staff":[{"name":"ann","role":"maintainer"},{"name":"bea","role":"admin"}]}`
    expect ann.get("/staff").status() == 403
    expect root.get("/staff").status() == 401 and anonymous().get("/staff").status() == 401
  })
}

// An admin may well remove people while going through the list.
test "the pages of staff have everyone once, even if those already listed are removed" {
  (limit, removes) = (each(1, 2, 5, 6), each(false, true))
  with_server(() => {
    root = signed_in("root")
    hired = ["mia", "cora", "zed", "Ann"]
    for name in hired { expect post_staff(root, name, "coordinator").status() == 201 }

    var listed = List<Text>(), from = ""
    loop {
      page = json.parse(root.get("/staff?limit={limit}&from={from}").body)
      expect 1 <= page.at("staff").items().count() <= limit
      for entry in page.at("staff").items() {
        name = entry.at("name").text()
        listed.push("{name} {entry.at("role").text()}")
        if removes and name != "root" { expect root.delete("/staff/{name}").status() == 204 }
      }

      from = page.at("next").opt_text() else break
    }

    expect listed == ["root admin"] + hired.map(name => "{name} coordinator")
    expect root.get("/staff?limit=201").status() == 400
  })
}
