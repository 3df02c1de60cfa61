# Embargoed package advisories

This is an HTTP service that publishes fix advisories for an operating system's packages. Maintainers record where each build's code came from, and draft advisories and stage their fixes in private. The service works out which builds are affected and which supported branches still lack a fix. Once a coordinator publishes, the staged fixes are released, and anyone can send a list of installed packages and get the advisories and updates that apply.

## Running it

Build the server and start it, from this folder:

    stet build
    ADMIN_NAME=root ADMIN_PASSWORD='a long password' tmp/main

It listens on `HOST` and `PORT` (127.0.0.1:8080), and saves its data in `DATA` (data/). Those files hold the drafts unencrypted, so guard them and their backups. The two `ADMIN_` settings add the first account. Behind a proxy, set `STET_BEHIND_PROXY=https`, or all users count as one address and share its limit on checks.

To end an admin's access, restart with `REMOVE_ADMIN` set to their name. That removes the account and its sessions for good. If they're the only admin, add their successor in the same start, or the server exits with a failure:

    ADMIN_NAME=bea ADMIN_PASSWORD='another long password' REMOVE_ADMIN=root tmp/main

The accounts that they made stay, and they may know those passwords. So go through `GET /staff`, and remove any that you can't vouch for.

## An example

Here an app has a copy of a flawed zlib, and its next build replaces that copy. The staff record the builds, draft an advisory that stages the fixed app, and publish it. Then a user checks the old app. Start a server with no data by the first two commands above, and run this in another terminal. It needs python3, and curl 7.82 or later.

```sh
url=http://127.0.0.1:8080
field() { python3 -c "import json, sys; print(json.load(sys.stdin)['$1'])"; }
token=$(curl -s $url/login --json '{"name": "root", "password": "a long password"}' | field token)
staff() { route=$1; shift; curl -s "$url$route" -H "Authorization: Bearer $token" "$@"; }

staff /branches/stable -X PUT --json '{"supported": true}'
staff /builds --json '{"builds": [
  {"package": "zlib", "version": "1.2"},
  {"package": "zlib", "version": "1.3", "parents": [{"package": "zlib", "version": "1.2"}]},
  {"package": "app", "version": "1", "bundles": [{"package": "zlib", "version": "1.2"}]},
  {"package": "app", "version": "2", "parents": [{"package": "app", "version": "1"}],
   "bundles": [{"package": "zlib", "version": "1.3"}]}]}'
staff /branches/stable/releases --json '{"builds": [{"package": "app", "version": "1"}]}'

draft=$(staff /drafts --json '{"title": "Overflow in inflate", "severity": "high", "embargo_ends": null,
  "introduced": [{"package": "zlib", "version": "1.2"}],
  "fixed": [{"package": "zlib", "version": "1.3"}],
  "staged": [{"branch": "stable", "package": "app", "version": "2"}]}' | field id)
staff /drafts/$draft/status

staff "/drafts/$draft/publish?revision=1" -X POST
curl -s $url/check --json '{"branch": "stable", "installed": [{"package": "app", "version": "1"}]}'
```

The draft's status says that stable lacks the fix, and won't after publishing. The last reply has the advisory, and this in its `packages`:

    {"package":"app","version":"1","status":"affected","advisories":[1],"update":{"version":"2","fixes":[1],"leaves":[]}}

## How answers are worked out

- A build is **affected** if the flaw entered it, or it got the flawed code from a parent or a bundled copy. It's **fixed** if the advisory names it so, or the flaw is in its history but no longer in it. Otherwise it's **unaffected**. Versions are never compared.
- A build inherits its parents' copies. List one in `bundles` only where it's imported, which replaces any inherited copies of that package, and list a package in `drops` where its copies are removed. If a build patches its copy in place, name that build as fixed.
- A build is private until it's released to a branch. A package's **current** build on a branch is its latest release that isn't withdrawn, and a branch **lacks a fix** while any current build is affected.
- A branch also lacks a fix while a package has nothing on offer there, and any of its releases there is affected. The branch's `builds` then has the latest of those, with `"withdrawn": true`.
- A check calls each build `affected`, `clear` or `unknown`. The **update** is a later release on the user's branch that removes a published flaw and adds none. Of those it's the one that leaves the fewest, and then the newest. A build that adds a flaw is never suggested, however serious the one that it fixes.
- The users of a withdrawn build may be sent to an earlier release, and nobody else is. A build that was only released to other branches is still judged, but is only updated to a build that derives from it.
- A check's `min_severity` leaves the advisories whose published severity is below it out of every list in the reply. The update then has to remove one of the rest, and is the one that leaves the fewest of the rest, and then the newest. It still adds no published flaw of any severity. A build's `status` still goes by every advisory, so one with only lesser flaws is `affected`, with no advisories and no update.

## Staging fixes

A draft's `staged` lists `{branch, package, version}`, and stays private until that revision is published. The draft's status gives each entry a `state`, which is the first of these that applies as things stand:

| State | Means | Publishing |
|-|-|-|
| `released`, `withdrawn` | It has already been released to that branch, and is on offer there or isn't | Leaves it as it is |
| `affected` | It has this draft's flaw | Is refused |
| `behind` | It doesn't derive from the package's current build there, whose version is in `current` | Is refused |
| `adds_flaw` | Other published advisories, listed in `advisories`, affect it and not that current build | Is refused |
| `ready` | None of those | Releases it, as the current build |

`behind` and `adds_flaw` need a current build. The refusal is 409 `not_ready`, with the first entry that blocks as its `field`, and nothing is saved. Each of the status's `branches` has an `after_publishing`, with the `lacks_fix` and `builds` that it would have if just the ready builds were released. The list of drafts gives the supported branches that would still lack a fix as `branches_not_ready`, and says whether each draft is `blocked`. To add a late backport, stage it in an amendment. A retraction releases what it stages too.

## Things that may surprise you

- **Releasing a build that the branch has had before doesn't roll back.** It keeps its first place in the order, so the later releases stay ahead of it. To roll back, withdraw those later releases.
- **A repeated release undoes a withdrawal.** A script that sends its whole list again puts every withdrawn build in it back on offer, with no warning.
- **Old releases that are loaded late hide a fix until they're withdrawn.** A build that's new to a branch becomes current, however old it is. If you release a fix and then the flawed builds before it, the branch lacks the fix, and their users get no update. To have an old build only recognized, release it and then withdraw it.
- **A staged build ships any embargoed fix that it derives from.** Other drafts don't count when it's judged, so it can be `ready`, with no warning. Publishing it sends out the other draft's fix inside it, though not that draft's words, and the other draft's own entry is then `behind`.
- **After a crash, a data file that's been cut short is opened as it is.** The server logs a torn line, and starts without the changes that were cut off. After a clean stop, it refuses to open such a file.

## Routes

A build is written `{"package", "version"}`. Each role may also use the routes above it.

| Who | Route | What it does |
|-|-|-|
| Anyone | `POST /check` | Takes `{branch, installed, min_severity}`, and returns the advisories and updates |
| | `GET /advisories`, `GET /advisories/:id` | Lists published advisories, or shows one with each supported branch's status |
| | `GET /branches`, `GET /branches/:branch/packages/:package` | Lists branches, or a package's releases to one |
| | `POST /login`, `GET /healthz` | Trades `{name, password}` for a bearer token; says if the server is up |
| Maintainer | `POST /builds` | Takes `{builds, corrections}`, lists of `{package, version, parents, bundles, drops}` |
| | `GET /packages/:package` | Lists a package's builds and their sources |
| | `POST /branches/:branch/releases`, `POST /branches/:branch/withdrawals` | Take `{builds}` |
| | `POST /drafts`, `PUT /drafts/:id?revision=N` | Take `{title, description, severity, introduced, fixed, retracted, embargo_ends, staged}` |
| | `GET /drafts` | Lists drafts, with the branches that lack each one's fix now and after publishing |
| | `GET /drafts/:id`, `GET /drafts/:id/status` | Shows a draft, or the status of each branch, staged entry and build under it |
| | `DELETE /drafts/:id?revision=N` | Discards a draft that was never published |
| | `POST /password`, `POST /logout` | The first takes `{old_password, new_password}` |
| Coordinator | `POST /drafts/:id/publish?revision=N` | Publishes that revision, as a new advisory or an amendment, and releases its ready builds |
| | `PUT /branches/:branch` | Takes `{supported}` |
| Admin | `GET /staff` | Lists every account's `name` and `role`, admins included |
| | `POST /staff`, `DELETE /staff/:name` | The first takes `{name, password, role}`, with `maintainer` or `coordinator` |

From least to most severe, `severity` is `low`, `medium`, `high` or `critical`. So is `min_severity`, which is `low` if it's left out. `embargo_ends` is an RFC 3339 time or null, and has to be sent. Lists come in pages: pass `limit` (up to 200), and a reply's `next` as `from`. A draft's status takes no `limit`, and only has a `next` once its builds and their `in_copies` pass 100,000. A refusal is `{error, message}`, with the `field` at fault if there's one.

## What's proved, and what's only tested

The compiler proves some things about the code for every input, and the rest is tested. `stet prove --thorough` checks the proofs, and `stet test --thorough --scripts` runs the tests. src/meaning.stet defines the words that the proofs use, such as "affected".

**Embargoes.** It's proved that no draft, nor anything that one stages, affects what the public is told of branches, releases, advisories and checks. What publishing saves for the public doesn't depend on other drafts, earlier revisions or the embargo's date, and every route for drafts or builds needs a sign-in. It's only tested that each public route sends just the proved answer, and that `/login`, `/healthz`, headers and the log give nothing away. Those tests compare the bytes that the public is sent with and without a secret, but not how long they take to come.

**Unreleased builds.** It's proved that a check calls a build `unknown`, and says no more of it, just when it hasn't been released to any branch. An advisory's page names only released builds, apart from what its authors wrote in its text. It's only tested that a package's list of releases has no other build, that recording an unreleased fix changes no public answer, and that a check does the same work whatever is recorded that no released build takes code from. An advisory's page does read such builds, as "Known limits" says.

**Statuses.** It's proved that each build's status is exactly what "How answers are worked out" gives, and that no import or drop clears a flaw in a build's own code. No build can be recorded as taking code from itself, or from a build that isn't recorded. It's only tested that a valid batch of builds is accepted, that the staff's `in_own_code` and `in_copies` are right, and that the pages of a draft's status come to an end.

**Checks.** It's proved that a check lists every published advisory at or above `min_severity` that applies to a released build, and no other, however many advisories there are and however long the history is. So a critical advisory is never left out, and with `low` none is. A build is `clear` just when it's released and no published advisory applies, whatever `min_severity` is. It's only tested that a missing `min_severity` means `low`, that a value which isn't a severity is refused, and that `supported` is right.

**Updates.** It's proved that an update removes a published flaw at or above `min_severity` and adds none of any severity, and that its `fixes` and `leaves` are right. It's on offer on your branch, and is a later release than yours, unless yours was withdrawn. If yours was never released there, it derives from yours instead. You're given such an update whenever there is one. It's only tested that you get the one that leaves the fewest flaws, and then the newest. The function that chooses is proved to leave the fewest, if the library counts a set rightly, but that proof doesn't reach the reply.

**Branches.** It's proved that an advisory's page lists just the supported branches, says that one lacks a fix exactly when "How answers are worked out" does, and then shows an affected build of each package at fault. A branch that isn't said to lack a fix offers a build without the flaw for every package that has had the flaw there. The staff's list of drafts names every supported branch that lacks each fix. It's only tested that it names no others, and that a branch lists its fixed builds. The branches in a draft's status, `after_publishing` and `branches_not_ready` are only tested too.

**Releases.** It's proved that a valid release puts its builds on offer and changes no other, that a valid withdrawal takes them off, and that no release is ever removed or moved in the order. It's only tested that a new release becomes current, and that a withdrawal leaves other builds alone.

**Publishing.** It's proved that only a coordinator or an admin changes an advisory, and only to the exact words of a draft whose embargo has ended. Publishing is refused if the revision isn't the current one or the embargo holds, and otherwise only if a staged build blocks. A refusal publishes and releases nothing. A draft's words and staged builds only change with a new revision, and never in the step that publishes it. An advisory's page and a check show the published title, severity and retraction. It's only tested that the revision that's checked is the one that the coordinator sent, that publishing it again changes nothing, and that `GET /advisories` and an advisory's dates are right.

**Staged builds.** It's proved that each entry's state is worked out as "Staging fixes" says, from every published advisory and the build's whole history. The step that publishes a revision leaves each of its staged builds released, though one that was withdrawn stays withdrawn. A build that it releases is on offer and doesn't have that advisory's flaw. If it replaces a current build, it derives from that one and adds no other published flaw. No other work on a draft changes a release, and none changes a branch or a build. It's only tested that such a build becomes current, that a draft's status and the list's `blocked` show those states, and that a refusal names the right entry.

**Admins.** It's proved that `REMOVE_ADMIN` only removes the admin with that name, and only while there's another. It's only tested that it does remove them, that their password and tokens then stop working, and that the server exits or warns when it removes nobody. Which roles each route refuses is tested too.

**Crashes.** Nothing about a crash is proved. Tests make each kind of write under simulated crashes, power losses and disk faults, and find it saved whole or not at all, and kept once it's acknowledged. That includes an advisory with its staged builds, and a start that removes an admin, but not signing in or out.

All of the proofs share these gaps:
- They say that an answer is right, and not that one comes. Any request can still panic, or run out of time or memory.
- They go by what's recorded. A build whose parents or copies were recorded wrongly can be called `clear` when it isn't.
- Reading a request, finding the caller's role, saving builds and drafts as they were sent, and writing the reply's JSON are only tested. So is the order of a reply's lists.
- They trust the store, and say nothing of data files that were changed by other means.
- Three rules are checked on every write, and not proved. No two drafts get the same public number, and only one build of a package lacks a parent in it. No two releases of a package share a place in a branch's order, which the proofs about branches and staged builds rely on.

The compiler also keeps the drafts apart. Only the staff's draft routes and src/state.stet can call the code that reads them, though a function that's added to src/state.stet could pass one on. No change may skip the proofs of the rules on stored data, and only src/admins.stet may use the permission that removes an admin.

Beside the proofs, the tests compare statuses, branches, staged builds and whole checks with a plain model, as random histories change. The scripts in test/ run the built server on large images and on thousands of programs that share libraries. They require answers within 10 s, and that the cost doesn't multiply with the advisories, the copies or the drafts on a page. Tests in src/ bound the memory that each build and advisory may take.

## Known limits

A request may use 256 MiB, and gets 507 past that, or 413 if it's publishing. It has 30 s, and publishing has 10 s of work, during which other writes wait. These were measured with the default settings, four cores and short names. Longer names take more memory.
- **One package's history** has to fit in memory, along with all that it bundles. An image with 500,000 builds in its history was checked in 0.6 s. With 550,000 it got 507, and so did a page of drafts whose flaws reach it.
- **One advisory's reach** has to fit too, for its page and its draft's status. With 60,000 builds those took under 1 s, and with 600,000 they got 507. That draft could still be listed and published.
- **An advisory's page reads the unreleased builds that its flaw reaches,** unlike a check. It names none of them, but 100,000 added 50 ms, so its timing can show that there are a great many. They also count toward the limit on its reach.
- **Advisories** are followed 512 at a time. An image of 100,000 builds with 100,000 advisories was checked in 0.8 s. A check of 2,000 programs, each with 30 builds that bundle 20 libraries, took 0.5 s with 1,000 advisories on the libraries, and 4 s with 20,000. One of 20,000 such programs took 5 s with 1,000.
- **Publishing** the rebuilds of 1,000 of those programs took 0.2 s with 1,000 advisories, and 0.9 s with 20,000.
- **A reply** has to fit. A check that told 2,000 programs of 5,000 advisories each, and of the updates that fix them, sent 97 MB. With 20,000 each it got 507, and the list has to be sent in parts.
- **`GET /drafts`** reads a history once for the whole page. A page of 200 took 6 s where its flaws reached 3,000,000 builds, or the 20,000 programs. A page of drafts that stage many builds ends early, with a `next`.
- **Flawed copies** are shared between the builds that have them, so a trace grows with the records and with what each merge brings together. An image with 5,000 flawed copies was answered after 200,000 rebuilds, and after 16,000 that each upgraded a part and merged a random earlier build.
