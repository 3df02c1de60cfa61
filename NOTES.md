# Notes

## Rules that must always hold

1. Nothing that I can see without signing in depends on an unpublished draft or revision: not on whether it exists, what it says or what it stages.
2. An advisory becomes public only when a coordinator publishes it, in the very words that they reviewed, and never before its embargo ends.
3. If my build got flawed code from a build that it derives from or contains, I'm told that it's affected, however long its history is and however many advisories there are. A higher version number never clears it.
4. A suggested update removes a published flaw, and never gives me one that I don't have now, even one below my `min_severity`.
5. I'm never told about a build that hasn't been released, and never told that a build is clean when the service doesn't know it. Recording a build that no released build takes code from never changes the answer to my check, or whether I get one.
6. A supported branch is shown as lacking a fix for as long as one of its packages has an affected current build, or has an affected release there and nothing on offer.
7. Whatever the service has acknowledged survives a crash. Publishing saves the advisory and all of its ready builds' releases together, or nothing.
8. Once an admin is removed, neither their password nor any token that they held gets them in. Removing one never leaves the service without an admin.
9. My check tells me of every published advisory at or above my `min_severity` that affects a known build of mine, and of all of them if I send none. `min_severity` never changes a build's `status`.
10. A build that publishing releases doesn't have that advisory's flaw. If it replaces a current build, it derives from it, and has no published flaw that the replaced one lacks. Its state goes by every published advisory and its whole history, however large those are.
11. No work on a draft changes a branch or a build. Only publishing changes a release, by adding one that its revision stages, so it never undoes a withdrawal.

## Other rules that a user would notice

Builds
- A build's sources have to be recorded before it, or earlier in its batch. A batch is saved whole or not at all.
- Every build of a package but the first needs a parent in that package, so none looks clean for want of a history. To record an older build later, send it along with a correction of the first.
- Recording a build again with other sources is refused, unless it's sent as a correction. The order of its lists doesn't count.
- A correction replaces all of a build's sources, and can't make a cycle. It changes the public's answers at once, with no coordinator's review, even if that clears a published flaw.
- A merge of an affected build and a fixed one is affected until an advisory names it as fixed.
- Names and versions are case-sensitive. They have up to 200 letters, digits and `. _ + - ~ : ^ @`, and start with a letter or a digit.

Releases and checks
- A withdrawn build is never suggested, but is still recognized.
- A package that has been dropped from a branch for good still makes it lack a fix, if any of its releases there is affected.
- An unsupported branch's users still get answers, marked `"supported": false`.
- A `min_severity` of null is refused, like any other value that isn't a severity.

Advisories
- All staff see all drafts.
- An embargo doesn't stop its fix from being released by hand, even if it's staged, since a refusal would make the public's answers depend on it.
- Naming a build as fixed clears all of it, its copies included. One build can't be named as both introduced and fixed.
- The end of an embargo publishes nothing by itself. A maintainer may move or lift that date, which makes a new revision for the coordinator to review.
- A build's `in_copies` has each flawed copy once, in no set order.
- Advisories are numbered in the order of their first publication.
- A published advisory can't be deleted. Publishing it with `retracted` keeps it listed, and it then applies to no build.

Staging
- A draft stages at most one build for each branch and package. The build has to be recorded and the branch has to exist, but it needn't be supported. The first entry at fault is refused, for its branch, then its build, then as a duplicate.
- `staged` is part of a revision, so an edit that leaves it out empties it. A draft keeps it after publishing.
- An amendment's builds are judged by its own words. The words that it would replace don't count as another advisory.
- A package with nothing on offer on a branch has no current build there, so a staged build isn't compared with its withdrawn releases.
- Publishing checks the revision, then the embargo, and then the staged entries. A branch that would still lack a fix doesn't stop it.
- A retraction's flaw applies to no build, so an entry that was `affected` can then be `ready`. To retract and release nothing, send no `staged`.
- An amendment that changes only `staged` leaves the advisory's `updated_at` alone.

Accounts
- An admin chooses a new account's first password, and its owner should change it.
- Admins are added and removed only by the server's settings, and never by a request.
- `REMOVE_ADMIN` names one admin, matched as at sign-in. They're removed as the server starts, after any `ADMIN_NAME` is added and before any request is served. Their drafts, builds and advisories stay.
- An `ADMIN_NAME` that names a removed admin adds nobody.
- If `REMOVE_ADMIN` names no admin, the server logs a warning and starts. It never removes a maintainer or a coordinator.
- The list of staff has every account once, in the order that they were added.

Limits
- A request has at most 2 MB. A batch of builds, releases or withdrawals has at most 1,000, and a build has at most 5,000 parents, bundles and drops.
- A draft names 1 to 1,000 builds as introduced, and up to 1,000 as fixed, and stages up to 1,000. Its title has up to 300 bytes, and its description up to 20,000.
- A check lists at most 20,000 builds, and 100 of one package. One address may make 600 checks a minute.
