# Embargoed package advisories

An HTTP service that publishes fix advisories for an operating system's packages. Maintainers record where each build's code came from, and draft advisories and stage their fixes in private. The service works out which builds are affected and which supported branches still lack a fix. Once a coordinator publishes, the staged fixes are released, and anyone can send a list of installed packages and get the advisories and updates that apply.

## Running it

    stet build
    ADMIN_NAME=root ADMIN_PASSWORD='a long password' tmp/main

It listens on `HOST` and `PORT` (127.0.0.1:8080), and saves its data in `DATA` (data/). Those files hold the drafts unencrypted, so guard them and their backups. The two `ADMIN_` settings add the first account. Behind a proxy, set `STET_BEHIND_PROXY=https`, or all users count as one address and share its limit on checks.

To end an admin's access, restart with `REMOVE_ADMIN` set to their name. That removes the account and its sessions for good. If they're the only admin, add their successor in the same start, or the server exits with a failure:

    ADMIN_NAME=bea ADMIN_PASSWORD='another long password' REMOVE_ADMIN=root tmp/main

The accounts that they made stay, and they may know those passwords. So go through `GET /staff`, and remove any that you can't vouch for.

## An example

An app has a copy of a flawed zlib, and its next build replaces that copy.

```sh
url=http://127.0.0.1:8080
field() { python3 -c "import json, sys; print(json.load(sys.stdin)['$1'])"; }
token=$(curl -s $url/login --json '{"name": "root", "password": "a long password"}' | field token)
staff() { path=$1; shift; curl -s "$url$path" -H "Authorization: Bearer $token" "$@"; }

staff /branches/stable -X PUT --json '{"supported": true}'
staff /builds --json '{"builds": [
  {"package": "zlib", "version": "1.2"},
  {"package": "zlib", "version": "1.3", "parents": [{"package": "zlib", "version": "1.2"}]},
  {"package": "app", "version": "1", "bundles": [{"package": "zlib", "version": "1.2"}]},
  {"package": "app", "version": "2", "parents": [{"package": "app", "version": "1"}],
   "bundles": [{"package": "zlib", "version": "1.3"}]}]}'
staff /branches/stable/releases --json '{"builds": [{"package": "app", "version": "1"}]}'

draft=$(staff /drafts --json '{"title": "Overflow in inflate", "severity": "high", "embargo_ends": null,
  "introduced": [{"package": "zlib", "version": "1.2"}],
  "fixed": [{"package": "zlib", "version": "1.3"}],
  "staged": [{"branch": "stable", "package": "app", "version": "2"}]}' | field id)
staff /drafts/$draft/status    # stable lacks a fix, and won't after publishing

staff "/drafts/$draft/publish?revision=1" -X POST
curl -s $url/check --json '{"branch": "stable", "installed": [{"package": "app", "version": "1"}]}'
```

The last reply has the advisory, and this in its `packages`:

    {"package":"app","version":"1","status":"affected","advisories":[1],"update":{"version":"2","fixes":[1],"leaves":[]}}

## How answers are worked out

- A build is **affected** if the flaw entered it, or it got the flawed code from a parent or a bundled copy. It's **fixed** if the advisory names it so, or the flaw is in its history but no longer in it. Otherwise it's **unaffected**. Versions are never compared.
- A build inherits its parents' copies. List one in `bundles` only where it's imported, which replaces any inherited copies of that package, and list a package in `drops` where its copies are removed. If a build patches its copy in place, name that build as fixed.
- A build is private until it's released to a branch. A package's **current** build on a branch is its latest release that isn't withdrawn, and a branch **lacks a fix** while any current build is affected.
- A branch also lacks a fix while a package has nothing on offer there, and any of its releases there is affected. The branch's `builds` then has the latest of those, with `"withdrawn": true`.
- The latest release is current even if it's an older build, which is how to roll back. To have an old build only recognized, release it and then withdraw it.
- A check calls each build `affected`, `clear` or `unknown`. The **update** is a later release on the user's branch that removes a published flaw and adds none. Of those it's the one that leaves the fewest, and then the newest.
- A check's `min_severity` leaves the advisories whose published severity is below it out of every list in the reply. The update then has to remove one of the rest, and is the one that leaves the fewest of the rest, and then the newest. It still adds no published flaw of any severity. A build's `status` still goes by every advisory, so one with only lesser flaws is `affected`, with no advisories and no update.

## Staging fixes

A draft's `staged` lists `{branch, package, version}`, and stays private until that revision is published. The draft's status gives each entry a `state`, which is the first of these that applies as things stand:

| State | Means | Publishing |
|-|-|-|
| `released`, `withdrawn` | It has already been released to that branch, and is on offer there or isn't | Leaves it as it is |
| `affected` | It has this draft's flaw | Is refused |
| `behind` | It doesn't derive from the package's current build there, whose version is in `current` | Is refused |
| `adds_flaw` | Other published advisories, listed in `advisories`, affect it and not that current build | Is refused |
| `ready` | None of those | Releases it, as the current build |

`behind` and `adds_flaw` need a current build. The refusal is 409 `not_ready`, with the first entry that blocks as its `field`, and nothing is saved. Each of the status's `branches` has an `after_publishing`, with the `lacks_fix` and `builds` that it would have if just the ready builds were released. The list of drafts gives the supported branches that would still lack a fix as `branches_not_ready`, and says whether each draft is `blocked`. To add a late backport, stage it in an amendment. A retraction releases what it stages too.

## Routes

A build is written `{"package", "version"}`. Each role may also use the routes above it.

| Who | Route | What it does |
|-|-|-|
| Anyone | `POST /check` | Takes `{branch, installed, min_severity}`, and returns the advisories and updates |
| | `GET /advisories`, `GET /advisories/:id` | Lists published advisories, or shows one with each supported branch's status |
| | `GET /branches`, `GET /branches/:branch/packages/:package` | Lists branches, or a package's releases to one |
| | `POST /login`, `GET /healthz` | Trades `{name, password}` for a bearer token; says if the server is up |
| Maintainer | `POST /builds` | Takes `{builds, corrections}`, lists of `{package, version, parents, bundles, drops}` |
| | `GET /packages/:package` | Lists a package's builds and their sources |
| | `POST /branches/:branch/releases`, `POST /branches/:branch/withdrawals` | Take `{builds}` |
| | `POST /drafts`, `PUT /drafts/:id?revision=N` | Take `{title, description, severity, introduced, fixed, retracted, embargo_ends, staged}` |
| | `GET /drafts` | Lists drafts, with the branches that lack each one's fix now and after publishing |
| | `GET /drafts/:id`, `GET /drafts/:id/status` | Shows a draft, or the status of each branch, staged entry and build under it |
| | `DELETE /drafts/:id?revision=N` | Discards a draft that was never published |
| | `POST /password`, `POST /logout` | The first takes `{old_password, new_password}` |
| Coordinator | `POST /drafts/:id/publish?revision=N` | Publishes that revision, as a new advisory or an amendment, and releases its ready builds |
| | `PUT /branches/:branch` | Takes `{supported}` |
| Admin | `GET /staff` | Lists every account's `name` and `role`, admins included |
| | `POST /staff`, `DELETE /staff/:name` | The first takes `{name, password, role}`, with `maintainer` or `coordinator` |

From least to most severe, `severity` is `low`, `medium`, `high` or `critical`. So is `min_severity`, which is `low` if it's left out. `embargo_ends` is an RFC 3339 time or null, and has to be sent. Lists come in pages: pass `limit` (up to 200), and a reply's `next` as `from`. A draft's status takes no `limit`, and only has a `next` once its builds and their `in_copies` pass 100,000. A refusal is `{error, message}`, with the `field` at fault if there's one.

## What's proved, and what isn't

The numbers are those of the rules in NOTES.md. src/meaning.stet defines the proofs' terms, such as "affected".

**Gaps that the rules share**
- The proofs say that an answer is right, and not that one comes. Any request can still panic, or run out of time or memory. "Known limits" says at what sizes.
- They go by what's recorded. A build whose parents or copies were recorded wrongly can be called `clear` when it isn't.
- Reading a request, finding the caller's role, saving builds and drafts as they were sent, and writing the reply's JSON are only tested. So is the order of a reply's lists.
- They trust the store, and say nothing of data files that were edited by other means. Rules 6 and 11 also rely on no two releases sharing a place in a branch's order, which is checked on every write.

| Rule | Proved | Only tested |
|-|-|-|
| 1. Embargoes | What the public is told of branches, releases, advisories and checks doesn't depend on any draft. What publishing saves for them doesn't depend on other drafts, earlier revisions or the embargo's date. Every route for drafts or builds needs a sign-in. | That each public route sends just that answer, and that `/login`, `/healthz`, headers and the log give nothing away. That recording an unreleased fix changes no public answer. For a check, see rule 17. |
| 2. Publishing | Only a coordinator or an admin changes an advisory, and only to the exact words of a draft whose embargo has ended. Publishing is refused if the revision isn't the current one or the embargo holds, and otherwise only if a staged build blocks. A draft's words and staged builds only change with a new revision, and never in the step that publishes it. An advisory's page and a check show the published title, severity and retraction. | That the revision that's checked is the one that the coordinator sent. What `GET /advisories` lists, and an advisory's dates. |
| 3. Statuses | Each build's status is exactly what "How answers are worked out" gives. No import or drop clears a flaw in a build's own code. No build can be recorded as taking code from itself, or from a build that isn't recorded. | That a valid batch of builds is accepted. The staff's `in_own_code` and `in_copies`, and that the pages of a draft's status come to an end. |
| 4. Updates | An update removes a published flaw at or above `min_severity`, and adds none of any severity. It's on offer on your branch, and is a later release than yours. If yours was withdrawn it may be an earlier one, and if yours was never released there it derives from yours. Its `fixes` and `leaves` are right. If there's such an update, you're given one. | That it's the one that leaves the fewest flaws, and then the newest. The first is proved of the function that chooses, given that the library counts a set rightly, but not of the reply. |
| 5. Unknown builds | A check calls a build `unknown`, and says no more of it, just when it hasn't been released to any branch. It's `clear` just when it's released and no published advisory applies. An advisory's page names only released builds, apart from what its authors wrote in its text. | That the list of a package's releases has no other build. |
| 6. Branches | An advisory's page lists just the supported branches. One lacks a fix just when a package's current build there is affected, or a package has nothing on offer and an affected release there. The page lists that build, or the latest such release. A branch that isn't said to lack a fix offers a build without the flaw, for every package that has had the flaw there. In the staff's list of drafts, a draft names every supported branch that lacks its fix. A valid release puts its builds on offer and changes no other, and a valid withdrawal takes them off. No release is ever removed, or moved in the order. | That a new release becomes current, and that a withdrawal leaves other builds alone. That a branch lists its fixed builds. The branches in a draft's status, `after_publishing`, `branches_not_ready`, and a check's `supported`. |
| 7. Crashes | Nothing. | All of it. |
| 8. Removed admins | Nothing. | All of it. |
| 9. The last admin | `REMOVE_ADMIN` only removes the admin with that name, and only while there's another admin. | That it does remove them, and that the server exits or warns when it doesn't. |
| 10. Publishing together | The step that publishes a revision leaves each of its staged builds released to its branch, though one that was withdrawn stays withdrawn. A refusal publishes and releases nothing. | That the step is saved whole in a crash. |
| 11. Staged builds | Each entry's state is worked out exactly as "Staging fixes" says. A build that publishing releases is on offer, and doesn't have that advisory's flaw. If it replaces a current build, it derives from that one, and adds no other published flaw. | That it becomes current. That a draft's status shows those states, and the list's `blocked`. Which entries are refused when they're sent, and which one a `not_ready` names. |
| 12. Staging in private | What's staged is part of a draft, so rule 1's proof covers it. Even after publishing, it only shows in the releases. | As for rule 1, since a staged build has to be recorded first. |
| 13. Work on drafts | No step changes both a draft and a branch or a build. One that changes a draft changes no release, except that publishing adds those that it stages. | That publishing the same revision again changes nothing. |
| 14. Serious flaws | A check lists every published advisory at or above `min_severity` that applies to a released build, and no other, both for that build and in the reply's `advisories`. A critical one is never left out. | That any other value of `min_severity` is refused. |
| 15. The same status | Two checks that differ only in `min_severity` give each build the same status. | Nothing more. |
| 16. Checks without `min_severity` | With `low`, no advisory is left out. | That leaving it out means `low`. |
| 17. Private builds and checks | Nothing beyond rules 3 to 5. | That a check reads the same builds, in the same batches, whatever is recorded that no released build takes code from. So those change neither its reply nor its work. |
| 18. Whole histories | What rules 4, 11 and 14 prove of a check and of a staged build's state is for any number of advisories and any length of history. So an answer that comes has left nothing out. | That one comes in time, at the sizes below. Past "Known limits", the request fails. |

**Checked by the compiler.** Only the staff's draft routes and src/state.stet can call the code that reads drafts, and only main can call those routes' module. Any module may use src/state.stet, so a function added there could pass a draft on. No change may skip the proofs of the rules on stored data. Only src/admins.stet may use the permission that removes an admin, and only main can call it.

**Checked on every write.** The named rules in src/state.stet are tested as well as proved. Three more are checked and not proved: no two drafts get the same public number, no two releases of a package share a place on a branch, and only one build of a package lacks a parent in it.

**Tested**
- In small histories, the public is sent the same bytes with and without a secret. The secrets are drafts that are held, refused publication, revised, past their embargo or discarded, held amendments and retractions, changes of severity, unreleased fixes, and builds that are staged. How long a reply takes isn't compared. An advisory's page does still go through the unreleased builds that its flaw reaches, and 100,000 of those added 50 ms here.
- Statuses, branches, staged builds' states, branches after publishing, the branches in the list of drafts and whole answers to checks at each `min_severity` agree with a plain model, in random histories, after each correction, release, withdrawal, staging, publication, amendment, retraction and change of support. So does which corrections and publications are refused.
- Following over 1,000 flaws at once, through builds that hold dozens of copies, agrees with following each alone.
- Each write to builds, branches, releases, drafts, advisories and accounts is made under crashes, power losses and disk faults. It's saved whole or not at all, and kept once it's acknowledged. So are an advisory and its staged builds together, and a start that removes an admin. Signing in and out aren't tested that way here.
- Each route refuses the roles that it isn't for, and each named rule on stored data refuses a bad change.
- With 100,000 builds and 2,000 advisories, the built server answers a check of 20,000 builds, with or without a `min_severity`. That took about 0.5 s here.
- A check costs little more for 100 releases of a package, or for 100 small packages that share a library's long history, than for one. Otherwise its cost grows in step with the builds and copies in the list's history.
- With 2,000 programs of 30 builds that each bundle 20 libraries, and 1,000 advisories on those, these are each answered within 10 s: a check of them all, the status and the publishing of 1,000 staged rebuilds, and a page of 200 drafts. So are those requests for an image of 5,000 packages with 20 builds each and 2,500 advisories. Each took under 1 s here.
- In five ways of sharing libraries, 50 times the advisories make a check and a draft's status take at most 5 times as long, plus a second. So does a page of 200 drafts, or of 50 that stage builds, against a page of one. With 3,000 advisories on an image, a check or judging a staged build takes at most 1 KB of memory for each build and advisory.
- Under one advisory, an image with 5,000 flawed copies and 8,000 rebuilds is answered within 10 s on each route that traces it. That took under 0.1 s here. With 2,000 copies and 1,000 rebuilds, in lines, fans or merges, a reply takes at most 2 KB of memory for each build.
- With 1,000 staged builds and 2,000 other advisories, the status, the list of drafts and publishing are each answered within 10 s. That took under 0.1 s here. With 100 builds of each package, or a shared library that has 2,000 builds and advisories, it took up to 2 s.

**Known limits.** A request may use 256 MiB, and gets 507 past that, or 413 if it's publishing. It has 30 s, and publishing has 10 s of work, during which other writes wait. These were measured with the default settings, four cores and short names. Longer names take more memory.
- **One package's history** has to fit in memory, along with all that it bundles. An image with 500,000 builds in its history was checked in 0.7 s. With 550,000 it got 507, and so did a page of drafts whose flaws reach it.
- **One advisory's reach** has to fit too, for its page and its draft's status. With 60,000 builds those took under 1 s, and with 600,000 they got 507. That draft could still be listed and published.
- **Advisories** are followed 512 at a time. An image of 100,000 builds with 100,000 advisories was checked in 0.4 s. The 2,000 programs took 3 s with 20,000 advisories on their libraries, and 20,000 such programs took 4 s with 1,000.
- **A reply** has to fit. A check that told 2,000 programs of 5,000 advisories each, and of the updates that fix them, sent 97 MB. With 20,000 each it got 507, and the list has to be sent in parts.
- **`GET /drafts`** reads a history once for the whole page. A page of 200 took 5 s where its flaws reached 3,000,000 builds, or the 20,000 programs. A page of drafts that stage many builds ends early, with a `next`.
- **Flawed copies** are shared between the builds that have them, so a trace grows with the records and with what each merge brings together. An image with 5,000 flawed copies was answered after 200,000 rebuilds, and after 16,000 that each upgraded a part and merged a random earlier build.
