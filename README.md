# Embargoed package advisories

An HTTP service that publishes fix advisories for an operating system's packages. Maintainers record where each build's code came from, and draft advisories in private. The service works out which builds are affected and which supported branches still lack a fix. Once a coordinator publishes, anyone can send a list of installed packages and get the advisories and updates that apply.

## Running it

    stet build
    ADMIN_NAME=root ADMIN_PASSWORD='a long password' tmp/main

It listens on `HOST` and `PORT` (127.0.0.1:8080), and saves its data in `DATA` (data/). Those files hold the drafts unencrypted, so guard them and their backups. The two `ADMIN_` settings add the first account.

## An example

An app has a copy of a flawed zlib, and its next build replaces that copy.

```sh
url=http://127.0.0.1:8080
field() { python3 -c "import json, sys; print(json.load(sys.stdin)['$1'])"; }
token=$(curl -s $url/login --json '{"name": "root", "password": "a long password"}' | field token)
staff() { path=$1; shift; curl -s "$url$path" -H "Authorization: Bearer $token" "$@"; }

staff /branches/stable -X PUT --json '{"supported": true}'
staff /builds --json '{"builds": [
  {"package": "zlib", "version": "1.2"},
  {"package": "zlib", "version": "1.3", "parents": [{"package": "zlib", "version": "1.2"}]},
  {"package": "app", "version": "1", "bundles": [{"package": "zlib", "version": "1.2"}]},
  {"package": "app", "version": "2", "parents": [{"package": "app", "version": "1"}],
   "bundles": [{"package": "zlib", "version": "1.3"}]}]}'
staff /branches/stable/releases --json '{"builds": [{"package": "app", "version": "1"}]}'

draft=$(staff /drafts --json '{"title": "Overflow in inflate", "severity": "high", "embargo_ends": null,
  "introduced": [{"package": "zlib", "version": "1.2"}],
  "fixed": [{"package": "zlib", "version": "1.3"}]}' | field id)
staff /drafts/$draft/status    # stable lacks a fix

staff "/drafts/$draft/publish?revision=1" -X POST
staff /branches/stable/releases --json '{"builds": [{"package": "app", "version": "2"}]}'
curl -s $url/check --json '{"branch": "stable", "installed": [{"package": "app", "version": "1"}]}'
```

The last reply has the advisory, and this in its `packages`:

    {"package":"app","version":"1","status":"affected","advisories":[1],"update":{"version":"2","fixes":[1],"leaves":[]}}

## How answers are worked out

- A build is **affected** if the flaw entered it, or it got the flawed code from a parent or a bundled copy. It's **fixed** if the advisory names it so, or the flaw is in its history but no longer in it. Otherwise it's **unaffected**. Versions are never compared.
- A build inherits its parents' copies. List one in `bundles` only where it's imported, which replaces any inherited copies of that package, and list a package in `drops` where its copies are removed. If a build patches its copy in place, name that build as fixed.
- A build is private until it's released to a branch. A package's **current** build on a branch is its latest release that isn't withdrawn, and a branch **lacks a fix** while any current build is affected.
- A check calls each build `affected`, `clear` or `unknown`. The **update** is a later release on the user's branch that removes a published flaw and adds none. Of those it's the one that leaves the fewest, and then the newest.

## Routes

A build is written `{"package", "version"}`. Each role may also use the routes above it.

| Who | Route | What it does |
|-|-|-|
| Anyone | `POST /check` | Takes `{branch, installed}`, and returns the advisories and updates |
| | `GET /advisories`, `GET /advisories/:id` | Lists published advisories, or shows one with each supported branch's status |
| | `GET /branches`, `GET /branches/:branch/packages/:package` | Lists branches, or a package's releases to one |
| | `POST /login`, `GET /healthz` | Trades `{name, password}` for a bearer token; says if the server is up |
| Maintainer | `POST /builds` | Takes `{builds, corrections}`, lists of `{package, version, parents, bundles, drops}` |
| | `GET /packages/:package` | Lists a package's builds and their sources |
| | `POST /branches/:branch/releases`, `POST /branches/:branch/withdrawals` | Take `{builds}` |
| | `POST /drafts`, `PUT /drafts/:id?revision=N` | Take `{title, description, severity, introduced, fixed, retracted, embargo_ends}` |
| | `GET /drafts` | Lists drafts, with the branches that lack each one's fix |
| | `GET /drafts/:id`, `GET /drafts/:id/status` | Shows a draft, or the status of each branch and build under it |
| | `DELETE /drafts/:id?revision=N` | Discards a draft that was never published |
| | `POST /password`, `POST /logout` | The first takes `{old_password, new_password}` |
| Coordinator | `POST /drafts/:id/publish?revision=N` | Publishes that revision, as a new advisory or an amendment |
| | `PUT /branches/:branch` | Takes `{supported}` |
| Admin | `POST /staff`, `DELETE /staff/:name` | The first takes `{name, password, role}`, with `maintainer` or `coordinator` |

`severity` is `low`, `medium`, `high` or `critical`. `embargo_ends` is an RFC 3339 time or null, and has to be sent. Lists come in pages: pass `limit` (up to 200), and a reply's `next` as `from`. A refusal is `{error, message}`, with the `field` at fault if there's one.

## What's proved, and what isn't

**Proved**
- Given a history of builds, each one's status follows the rules above. A build isn't affected without a cause. Unless it's named as fixed, it's always affected if the flaw entered it, if it imports an affected build, or if a parent is affected and it changes no copies. Reading that history from the stored builds is only tested.
- Given the statuses and the candidates, the chosen update removes a flaw and adds none, and no such candidate leaves fewer. One is chosen whenever there is one. Finding the advisories and the candidates, and preferring the newest, are only tested.
- Publishing a draft succeeds just when the revision is the current one and its embargo has ended. It puts exactly that draft's words in one public advisory, and changes no other.

**Checked by the compiler.** Only the staff's draft routes and the rules on stored data can call the code that reads drafts.

**Checked on every write.** Only a coordinator publishes, only a draft whose embargo has ended is published, no two drafts get the same public number, and no advisory, build or release is ever removed.

**Only tested**
- The public is sent the same bytes with and without an embargoed draft, amendment or unreleased fix. How long a reply takes isn't compared.
- Statuses, branches that lack a fix, and whole answers to checks agree with a plain model, in random histories.
- Each route refuses the roles that it isn't for, and acknowledged drafts and publications survive crashes and disk faults.
- With 100,000 builds and 2,000 advisories, the built server answers a check of 20,000 builds. That took about 0.4 s here.
