# Reviews

The six bugs below have since been fixed. README.md has the limits as they are now.

## 2027-01-07, of 225576f

Three bugs, all with an image: a build that bundles thousands of packages. Each was seen on the built server, with its default settings. No wrong status, wrong update or early advisory was found.

Below, "a package with N builds" has versions 0 to N - 1, each derived from the one before, and all released to `stable`, which is supported. "An advisory on" a package is published, with version 0 as introduced and 15 as fixed.

### Bugs

**1. Once its parts have about 2,500 advisories, an image can't be checked, and a fix for it can't be staged and published.**
- Input: packages `p0` to `p4999`, with 20 builds each. `img` 0 bundles version 18 of each, and is released. There's an advisory on each of `p0` to `p2499`. Send `POST /check` with `{"branch": "stable", "installed": [{"package": "img", "version": "0"}]}`.
- Right answer: 200, with `clear`, since it holds only fixed copies. By rules 3 and 14, an image with older copies is told of their advisories. README.md offers 100,000 builds and images of 5,000 copies, and a check of all 5,000 parts themselves takes 0.2 s.
- It did: 507 `over_memory`, "ask for less at a time", after 4 s, and again after a restart. With 2,000 advisories it answered, in 5 s. It gets 507 with `"min_severity": "critical"` too, and so does a list that has the image beside another package. An image of version 10, which has about half the history, was answered, but got 507 once a later image of version 19 had been released. README.md names the memory limit, but one build is the least that a user can ask about, and neither builds nor advisories can be deleted.
- The staff are stuck too. Record `img` 1, which derives from 0 and bundles `p4999` 19. Draft an advisory that's introduced in `p4999` 0, fixed in 19, and stages `img` 1 for stable. Its entry should be `ready`, but the draft's status gets 507. Publishing it gets 413, and `GET /drafts` gets 507 while that draft is on the page.

**2. Recording an unreleased fix can change a public answer.**
- Input: `libc`, `pa0` to `pa2499` and `pb0` to `pb2499`, with 20 builds each. `imga` 0 bundles version 19 of `libc` and of each `pa`, and `imgb` 0 that of `libc` and of each `pb`. Both are released. There's an advisory on each of `pa0` to `pa1499` and `pb0` to `pb1499`. Check `imga` 0 and `imgb` 0 in one list, without signing in. Then record `libc` 20, which derives from 19, don't release it, and send the same check.
- Right answer: the same bytes both times. README.md says that a build is private until it's released, and that the public is sent the same bytes with and without an unreleased fix. Recording that build is the first step in preparing an embargoed fix, which the spec says the public can't detect.
- It did: 200 with both `clear` before, and 507 `over_memory` after, twice each. `imga` alone still got 200. So a stranger can see that some private build was recorded, and a user's check stops working. It takes a check that's this near the memory limit.

**3. One image makes the list of drafts take hundreds of times as long, and time out.**
- Input: `p0` to `p4999` with 40 builds each, and an advisory on each of `p0` to `p199`. `img` 0 bundles version 39 of every package, and is released. Nothing is staged. Send `GET /drafts?limit=200`.
- Right answer: 200, within a second or so. README.md allows that `limit`, and gives the cost as about 30 ms a draft for every 10,000 builds that its flaw reaches. Each of these reaches 41.
- It did: 504 after 30 s. The default page of 50 took 15 s. Before the image was recorded, the page of 200 took 0.02 s. With 20 builds a package, it took 23 s.

### For the owner to decide

README.md or NOTES.md allows each of these. I tried each, and it could hurt a user.
- **Rolling back to a build that the branch has had before does nothing, and gets 204.** Release z 0 (flawed), z 1 (fixed), and z 0 again. Z 1 stays current and is still suggested, and the branch isn't shown as lacking a fix. README.md says that releasing an older build is how to roll back, but here only withdrawing z 1 does that.
- **A repeated release undoes a withdrawal.** A script that sends its whole list again puts a pulled build back on offer, with no warning.
- **A maintainer alone can clear a published flaw.** A correction replaces all of a build's sources, so one that sent only `drops` took an app from `affected` to `clear` for the public at once.
- **Upgrading one of two copies of a package forgets the other.** An app bundles z 0 (flawed) and z 1. Its next build lists only z 2 in `bundles`, and is `clear`, even if it still ships z 0.
- **A critical fix isn't suggested if it adds a low flaw,** even with `"min_severity": "critical"`, and the reply doesn't say that a fix exists. That's the open question in NOTES.md.
- **A maintainer can release an embargoed draft's staged fix by hand,** with no warning.
- **A staged build isn't compared with a pulled package's releases.** With w 0 withdrawn, publishing released w 2, which has a published critical flaw that w 0 lacks.
- **The accounts that a removed admin made keep the passwords that the admin chose.**
- **After a crash, a data file that's been cut short is opened as it is.** With half of the file cut off, the server started with 12 of 40 advisories, and only logged a torn line. After a clean stop, it refuses to start. That's how the store works, and the documents don't mention it.

### Tried, with nothing found

- 60 random histories, against a model written for this review: corrections, merges, drops, withdrawals, amendments, retractions and staging. Whole findings at each `min_severity`, `in_copies`, staged states and `after_publishing` all agreed.
- Embargo dates from year 0 to 9999, with offsets and a leap second. Odd names in paths and for staff, misspelled and repeated fields, bad cursors, repeats with an idempotency key, and a stranger asking for drafts.
- 120 edits and publications at once, then `kill -9` and a restart. A second server on the same data.
- Adding and removing admins by names that are taken, removed, or in another case.
- A draft at its limits, a check of 20,000 builds, a package with 200,000 releases, and one with 5,000 builds and 20,000 advisories, whose check took 2 s.

## 2027-01-07, a second review, of 8e16ee7

The code is the same as above, and those three bugs stand. Here are three more, which need no image and aren't about memory. They come from many packages that are rebuilt whenever a library that they share changes, as with static linking. Each was seen at least twice on the built server, with its default settings and four cores. No wrong status, wrong update, early advisory or lost data was found.

All three start from this data, which has 60,600 builds:
- `lib0` to `lib19` and `p0` to `p1999` each have versions 0 to 29, each derived from the one before.
- Version N of each `p` bundles version N of all 20 libraries. Every `p` build is released to `stable`, which is supported.
- There are 50 published advisories on each library, with version 0 as introduced and 15 as fixed.

"The fix" is `lib0` 30, which derives from 29. "The rebuilds" are version 30 of each `p`, which derives from 29 and bundles the fix. Neither is released.

### Bugs

**1. A draft whose staged builds are all `ready` can't be published.**
- Input: record the fix and the rebuilds. Draft an advisory that's introduced in `lib0` 0 and fixed in 30, with no embargo, and stage the rebuilds of `p0` to `p999` for stable. Publish it.
- Right answer: 200, with the 1,000 builds released. Its status calls every entry `ready`, and the list of drafts has `"blocked": false`. NOTES.md lets a draft stage 1,000, and README.md says that publishing is only refused for its revision, its embargo or a build that blocks. README.md also gives 2 s for a shared library with twice as many advisories.
- It did: 422 `over_cpu` after 10 s, and again after a restart. Nothing was saved. Staging 700 got the same, and 400 were published in 6 s. The status takes 22 s but does answer, so the staff get no warning until they publish, when the embargo has ended. A sign-in that was sent during the attempt waited 9 s.

**2. A check of packages that share libraries takes time for each package, and times out.**
- Input: `POST /check` on stable, with version 29 of `p0` to `p1999`.
- Right answer: 200, with each `clear`, in a second or so. README.md gives 0.5 s for a check of ten times as many builds, with more builds and advisories stored. It also says that a check costs little more for 100 packages that share a library than for one.
- It did: 504 after 30 s. One package took 0.03 s, 100 took 2.5 s, and 1,000 took 24 s. One library is enough to show it: with just `lib0` and 2,000 advisories on it, one package took 0.014 s and 100 took 0.95 s.

**3. Preparing an embargoed fix changes a stranger's answer, in both directions.**
- Input: send bug 2's check without signing in. Record the fix, and send it again. Record the rebuilds, and send it a third time.
- Right answer: the same bytes each time. README.md says that a build is private until it's released, and that the public is sent the same bytes with and without an unreleased fix. It only excepts checks near the memory limit.
- It did: 504, then 200 in 10 s, and then 504. So a stranger can see each step, and a user's check stops working because of builds that they can't see. A small check shows the first step too: recording that one build took a check of 100 packages from 2.5 s to 0.8 s. README.md says that a reply's time grows with unreleased builds, but not that one of them can change it threefold.

### For the owner to decide

README.md or NOTES.md allows each of these. I tried each, and it could hurt a user.
- **Publishing one draft can ship another's embargoed fix, with no warning.** Draft B is embargoed and stages k 1. Draft A stages k 2, which derives from k 1. A's entry is `ready`, and publishing A releases B's fix inside it. B's own entry is then `behind`, which blocks B. A's status could tell the staff this without changing anything that the public sees.
- **Loading a branch's old releases late hides its fix.** Release w 2 (fixed), and then w 0 and w 1 (flawed), so that their users are recognized. Those users are told that they're affected and get no update, though w 2 is on offer. README.md says to withdraw such builds, but the release gives no warning.
- **A library that most packages use makes the list of drafts time out.** With 2,000 packages of 45 builds that each bundle it, and the latest advisories all on that library, the default page took 22 s, and `limit=200` got 504. That's near the cost that README.md gives. Published drafts stay in the list, and there's no way to ask for just the unpublished ones.

### Tried, with nothing found

- Data written by b68844c, from before staging, then `kill -9` and an upgrade. Advisories, embargoes, accounts and sessions were kept, and an old draft could stage a build. The old server then refuses to start, and loses nothing.
- A store filled to its memory limit. Checks, withdrawals, removing staff, and a restart that replaces the admin all worked. Publishing got 507.
- Paging through builds, advisories, drafts and branches, with rows large enough to end pages early. A draft's status at its page limit, with 200-byte names.
- An image with 800 builds that each list 4,000 copies. Correcting an image with 480,000 builds in its history. With 800,000, that gets 413 and a check gets 507, as in the first review's bug 1.
- Sessions after a change of password, and after an account is removed and its name reused. A removed member's repeat with an idempotency key. A forged `X-Forwarded-For` against the limit on checks.
- Control characters, empty names and bad UTF-8 in a check, odd titles, a missing or repeated `revision`, and HEAD and OPTIONS from a stranger. The data files are private to their owner, and a draft's title isn't logged.
