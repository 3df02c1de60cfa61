# Notes

## Open questions about the spec

None.

## Rules that must always hold

1. Nothing that I can see without signing in depends on whether an embargoed advisory exists, or on what it says.
2. An advisory becomes public only when a coordinator publishes it, in the very words that they reviewed, and never before its embargo ends.
3. If my build got flawed code from a build that it derives from or contains, I'm told that it's affected. A higher version number never clears it.
4. A suggested update removes a published flaw, and never gives me one that I don't have now, even one below my `min_severity`.
5. I'm never told about a build that hasn't been released, and never told that a build is clean when the service doesn't know it.
6. A supported branch is shown as lacking a fix for as long as one of its packages has an affected current build, or has an affected release there and nothing on offer.
7. Whatever the service has acknowledged survives a crash.
8. Once an admin is removed, neither their password nor any token that they held gets them in.
9. Removing an admin never leaves the service without one.
10. Publishing saves the advisory and all of its ready builds' releases together, or nothing, even in a crash.
11. A build that publishing releases doesn't have that advisory's flaw. If it replaces a current build, it derives from it, and has no published flaw that the replaced one lacks.
12. Until a revision is published, nothing that I can see without signing in depends on what it stages.
13. No work on a draft changes a branch or a build. Only publishing changes a release, by adding one that its revision stages, so it never undoes a withdrawal.
14. Whatever `min_severity` I send, I'm told of every published advisory at or above it that affects a known build of mine.
15. `min_severity` never changes a build's `status`.
16. A check that leaves out `min_severity` is answered as one with `low`, which leaves out no advisory.
17. Recording a build that no released build takes code from never changes the answer to my check, or whether I get one.
18. My check's answer and a staged build's state go by every published advisory and the build's whole history, however large those are.

## Other rules that a user would notice

Builds
- A build's sources have to be recorded before it, or earlier in its batch. A batch is saved whole or not at all.
- Every build of a package but the first needs a parent in that package, so none looks clean for want of a history. To record an older build later, send it along with a correction of the first.
- Recording a build again with other sources is refused, unless it's sent as a correction. The order of its lists doesn't count. A correction replaces all of its sources, can't make a cycle, and changes the public's answers at once, with no coordinator's review, even if that clears a published flaw.
- A merge of an affected build and a fixed one is affected until an advisory names it as fixed.
- Names and versions are case-sensitive. They have up to 200 letters, digits and `. _ + - ~ : ^ @`, and start with a letter or a digit.

Releases
- The latest release is current, even if it's an older build, since that's how a branch is rolled back.
- No build is suggested if it has any published flaw that the installed one lacks, even one that the user never had, and however serious the flaw that it fixes.
- Releasing a build again keeps its first place in the order, and undoes a withdrawal.
- A withdrawn build is never suggested, but is still recognized. Its users may be sent to an older release, and nobody else is.
- A package that has been dropped from a branch for good still makes it lack a fix, if any of its releases there is affected.
- A build that wasn't released to the user's branch is still judged, but is only updated to a build that derives from it.
- An unsupported branch is left out of an advisory's branches. Its users still get answers, marked `"supported": false`.

Checks
- `min_severity` goes by an advisory's severity as it was last published, and not by its draft's.
- A `min_severity` of null is refused, like any other value that isn't a severity.
- Flaws below `min_severity` don't break a tie between updates. The newest wins, even if it leaves more of those.

Advisories
- All staff see all drafts.
- An embargo doesn't stop its fix from being released, since a refusal would make the public's answers depend on it. To hold a fix back, stage it.
- Naming a build as fixed clears all of it, its copies included. One build can't be named as both introduced and fixed.
- The end of an embargo publishes nothing by itself. A maintainer may move or lift that date, which makes a new revision for the coordinator to review.
- A build's `in_copies` has each flawed copy once, in no set order.
- An advisory lists only those of its named builds that have been released.
- Advisories are numbered in the order of their first publication. Edits after that stay private until they're published too.
- A published advisory can't be deleted. Publishing it with `retracted` keeps it listed, and it then applies to no build.

Staging
- A draft stages at most one build for each branch and package. The build has to be recorded and the branch has to exist, but it needn't be supported. The first entry at fault is refused, for its branch, then its build, then as a duplicate.
- `staged` is part of a revision, so an edit that leaves it out empties it. A draft keeps it after publishing.
- A staged build is judged as things stand when it's asked about or published, and not as they stood when it was staged or reviewed.
- An amendment's builds are judged by its own words. The words that it would replace don't count as another advisory, and nor do other drafts' unpublished words.
- A package with nothing on offer on a branch has no current build there, so a staged build isn't compared with its withdrawn releases.
- Publishing checks the revision, then the embargo, and then refuses the first entry that blocks. A branch that would still lack a fix doesn't stop it.
- Publishing a retraction releases what it stages, since the coordinator reviews that list too. Its flaw applies to no build, so an entry that was `affected` can then be `ready`. To retract and release nothing, send no `staged`.
- An amendment that changes only `staged` leaves the advisory's `updated_at` alone.
- A staged build can still be released by hand. Its entry is then `released`, and blocks nothing, even if the build is affected.

Accounts
- An admin chooses a new account's first password, and its owner should change it.
- Admins are added and removed only by the server's settings, and never by a request.
- `REMOVE_ADMIN` names one admin, matched as at sign-in. They're removed as the server starts, after any `ADMIN_NAME` is added and before any request is served. Their drafts, builds and advisories stay.
- The accounts that a removed admin made stay, with the passwords that they have.
- A removal lasts, with or without the setting. An `ADMIN_NAME` that names a removed admin adds nobody.
- If `REMOVE_ADMIN` names the only admin, the server says so and exits with a failure, having removed nobody. If it names no admin, the server logs a warning and starts. It never removes a maintainer or a coordinator.
- Only an admin can list the staff. The list has every account once, admins included, in the order that they were added.

Limits
- A request has at most 2 MB. A batch of builds, releases or withdrawals has at most 1,000, and a build has at most 5,000 parents, bundles and drops.
- A draft names 1 to 1,000 builds as introduced, and up to 1,000 as fixed, and stages up to 1,000. Its title has up to 300 bytes, and its description up to 20,000.
- A check lists at most 20,000 builds, and 100 of one package. One address may make 600 checks a minute.
