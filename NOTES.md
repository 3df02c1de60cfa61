# Notes

## Open questions about the spec

- **Who is inside an embargo?** The spec doesn't say, so every maintainer and coordinator sees every draft. There are no per-flaw lists.
- **Should an embargo stop its fix from being released?** It doesn't. Refusing would make the public's answers depend on an embargoed advisory. So keeping a fix unreleased until the day is up to the staff.
- **May an update trade one published flaw for another?** The spec only forbids bringing one back. We take the safer reading: no build is suggested if it has any published flaw that the installed one lacks, even one that the user never had, and however serious the flaw that it fixes.
- **Does merging a fixed build with an affected one fix it?** The records can't tell which code survived, so the merge is affected until an advisory names it as fixed.
- **May a maintainer change what the public is told, with no coordinator?** They can, by a correction. One that leaves out a build's copies clears its published flaws at once, and one that's made for an embargoed flaw can show through a published advisory. The alternative is for a coordinator to approve corrections that reach a released build.
- **Is the latest release always the newest?** We take it to be. So if an old build is released late, just to have its users recognized, it becomes current: the branch may stop lacking a fix, and users may be sent back to it. Withdrawing it undoes that. The alternative is a way to release a build into an earlier place.
- **Does a branch lack a fix once its affected builds are withdrawn?** It doesn't, even if their users have no update to take. Their checks still say `affected`. The alternative is to count the branch until a fixed build is on offer.
- **How is an admin's access ended?** It can't be, so an admin who leaves, or whose password is stolen and changed, can read every draft for good. The alternative is a setting that removes a named admin when the server starts.

## Rules that must always hold

1. Nothing that I can see without signing in depends on whether an embargoed advisory exists, or on what it says.
2. An advisory becomes public only when a coordinator publishes it, in the very words that they reviewed, and never before its embargo ends.
3. If my build got flawed code from a build that it derives from or contains, I'm told that it's affected. A higher version number never clears it.
4. A suggested update removes a published flaw, and never gives me one that I don't have now.
5. I'm never told about a build that hasn't been released, and never told that a build is clean when the service doesn't know it.
6. A supported branch is shown as lacking a fix for as long as the current build of one of its packages is affected.
7. Whatever the service has acknowledged survives a crash.

## Other rules that a user would notice

Builds
- A build's sources have to be recorded before it, or earlier in its batch. A batch is saved whole or not at all.
- Every build of a package but the first needs a parent in that package, so none looks clean for want of a history. To record an older build later, send it along with a correction of the first.
- Recording a build again with other sources is refused, unless it's sent as a correction. The order of its lists doesn't count. A correction replaces all of its sources, can't make a cycle, and changes the public's answers at once, with no coordinator's review.
- Names and versions are case-sensitive. They have up to 200 letters, digits and `. _ + - ~ : ^ @`, and start with a letter or a digit.

Releases
- Releasing a build again keeps its first place in the order, and undoes a withdrawal.
- A withdrawn build is never suggested, but is still recognized. Its users may be sent to an older release, and nobody else is.
- A build that wasn't released to the user's branch is still judged, but is only updated to a build that derives from it.
- An unsupported branch is left out of an advisory's branches. Its users still get answers, marked `"supported": false`.

Advisories
- Naming a build as fixed clears all of it, its copies included. One build can't be named as both introduced and fixed.
- The end of an embargo publishes nothing by itself. A maintainer may move or lift that date, which makes a new revision for the coordinator to review.
- Publishing releases no build. An advisory lists only those of its named builds that have been released.
- Advisories are numbered in the order of their first publication. Edits after that stay private until they're published too.
- A published advisory can't be deleted. Publishing it with `retracted` keeps it listed, and it then applies to no build.

Accounts
- An admin chooses a new account's first password, and its owner should change it. Admins are added only by the server's settings, and can't be removed by one another.

Limits
- A request has at most 2 MB. A batch of builds, releases or withdrawals has at most 1,000, and a build has at most 5,000 parents, bundles and drops.
- A draft names 1 to 1,000 builds as introduced, and up to 1,000 as fixed. Its title has up to 300 bytes, and its description up to 20,000.
- A check lists at most 20,000 builds, and 100 of one package. One address may make 600 checks a minute.
