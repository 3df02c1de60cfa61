// What follows from the order of a branch's releases, and the order of each list's pages.
import json
import server/scenarios { TestClient, anonymous }
import ./samples { chain, draft_json }
import ./scenes {
  announce, check_on, finding, publish_draft, release_to, set_support, stable_with, with_server,
  withdraw_from,
}

with scenarios

fn lacks_fix() -> Bool {
  anonymous().get("/advisories/1").json_at("branches.0.lacks_fix") == "true"
}

test "releasing a build again doesn't roll back, and withdrawing the later one does" {
  with_server(() => {
    cora = stable_with(chain("z", 3), "z/0 z/1")
    _ = announce(cora, "z/0", "z/1")
    expect release_to(cora, "stable", "z/0").status() == 204
    expect not lacks_fix()
    expect finding(check_on("stable", "z/0"))
      == `affected [1] {"version":"1","fixes":[1],"leaves":[]}`

    expect withdraw_from(cora, "stable", "z/1").status() == 204
    expect lacks_fix() and finding(check_on("stable", "z/0")) == "affected [1] null"
  })
}

test "old releases that are loaded late hide a fix until they're withdrawn" {
  with_server(() => {
    cora = stable_with(chain("z", 3), "z/2")
    expect release_to(cora, "stable", "z/0 z/1").status() == 204
    _ = announce(cora, "z/0", "z/2")
    expect lacks_fix() and finding(check_on("stable", "z/0")) == "affected [1] null"

    expect withdraw_from(cora, "stable", "z/0 z/1").status() == 204
    expect not lacks_fix()
    expect finding(check_on("stable", "z/0"))
      == `affected [1] {"version":"2","fixes":[1],"leaves":[]}`
  })
}

test "a staged build ships an embargoed fix that it derives from, which is then behind" {
  with_server(() => {
    cora = stable_with(chain("z", 3), "z/0")
    held = draft_json("Held", "z/0", "z/1", "2099-01-01T00:00:00Z", staged: "stable/z/1")
    first = cora.post("/drafts", held).text_at("id")
    second =
      cora.post("/drafts", draft_json("Open", "z/0", "z/2", staged: "stable/z/2")).text_at("id")
    expect cora.get("/drafts/{second}/status").text_at("staged.0.state") == "ready"
    expect publish_draft(cora, second).int_at("advisory") == 1

    expect finding(check_on("stable", "z/0"))
      == `affected [1] {"version":"2","fixes":[1],"leaves":[]}`
    expect finding(check_on("stable", "z/1")) == "unknown [] null"
    expect pages(anonymous(), "/advisories", "advisories", "id") == ["1"]
    expect cora.get("/drafts/{first}/status").json_at("staged")
      == `[{"branch":"stable","package":"z","version":"1","state":"behind","current":"2"}]`
  })
}

// Follows `next` through a list, two rows at a time. Returns one field of each page's rows.
fn pages(by: TestClient, path: Str, list: Str, field: Str) -> List<Text> {
  var found = List<Text>(), from = ""
  loop {
    page = json.parse(by.get("{path}?limit=2&from={from}").body)
    found.push(page.at(list).items().map(row => "{row.at(field).json()}").join(" "))
    from = page.at("next").opt_text() else return found
  }
}

test "each list comes in its own order, and only its last page has no next" {
  with_server(() => {
    (cora, public) = (stable_with(chain("z", 3), "z/2 z/0 z/1"), anonymous())
    for branch in ["testing", "old"] { set_support(cora, branch, false) }
    for title in ["a", "b", "c"] {
      id = cora.post("/drafts", draft_json(title, "z/0")).text_at("id")
      expect publish_draft(cora, id).status() == 200
    }

    expect pages(public, "/advisories", "advisories", "id") == ["3 2", "1"]
    expect pages(cora, "/drafts", "drafts", "title") == [`"c" "b"`, `"a"`]
    expect pages(public, "/branches", "branches", "name") == [`"old" "stable"`, `"testing"`]
    expect pages(public, "/branches/stable/packages/z", "releases", "version") == [`"2" "0"`, `"1"`]
  })
}
