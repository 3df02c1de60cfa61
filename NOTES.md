# Notes

## Open questions about the spec

- **Who is inside an embargo?** The spec doesn't say, so every maintainer and coordinator sees every draft. There are no per-flaw lists.
- **Should an embargo stop its fix from being released?** It doesn't. Refusing would make the public's answers depend on an embargoed advisory. So keeping a fix unreleased until the day is up to the staff.
- **May an update trade one published flaw for another?** The spec only forbids bringing one back. We take the safer reading: no build is suggested if it has any published flaw that the installed one lacks, even one that the user never had, and however serious the flaw that it fixes.
- **Does merging a fixed build with an affected one fix it?** The records can't tell which code survived, so the merge is affected until an advisory names it as fixed.

## Rules that must always hold

1. Nothing that I can see without signing in depends on whether an embargoed advisory exists, or on what it says.
2. An advisory becomes public only when a coordinator publishes it, in the very words that they reviewed, and never before its embargo ends.
3. If my build got flawed code from a build that it derives from or contains, I'm told that it's affected. A higher version number never clears it.
4. A suggested update removes a published flaw, and never gives me one that I don't have now.
5. I'm never told about a build that hasn't been released, and never told that a build is clean when the service doesn't know it.
6. A supported branch is shown as lacking a fix for as long as the current build of one of its packages is affected.
7. Whatever the service has acknowledged survives a crash.
