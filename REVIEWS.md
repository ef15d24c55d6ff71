# Reviews

## 2027-01-09: the whole service, at 8b79cf4
**No bug found.**

### What I tried, on the built server
- Random games of up to 15 seasons, with 4 and with 12 members and up to 297 packets, against a
  model of README.md's rules. It checked refusals of sowings, harvest sizes, crosses' labels, that
  seed adds up, populations, points and pages of reports. It also held about 70,000 of the shelf's
  counts to what the reports and the sown plants allow. The server was killed in every season.
- Upgrades in mid-season, on data from the built version before the shelf's counts, and through it
  from the version before the limits on borrowing.
- A stranger, repeated and reused idempotency keys, odd names, numbers and cursors, and a game played
  to its end. Races to join, to sow a packet's last seeds, to repeat a key and to leave.
- A data file cut in half. After a clean stop the server refuses it. After a kill it starts without
  the later writes, and logs that it dropped a torn end. That's the store library's way.

### For the owner to decide
These look deliberate, or are gaps that README.md or NOTES.md names. Each could hurt a member.
1. **A wrong password can delete an account.** Within ten minutes of signing up, `DELETE /me` with
   `{"password": "not my password"}` gave 204, and the account was gone. A circle goes with its last
   member. After ten minutes the same request gets 403. The code means to allow those minutes, but
   README.md says that deleting takes the password, and neither it nor NOTES.md mentions them.
2. **In mid-season the shelf can show a carrier that's gone** (the open question in NOTES.md). A
   cross had 1 carrier of `blooms_early`, and a neighbor sowed 3 of its seeds. The shelf gave 1 for
   the rest of the season, and 0 in the next, with the same 3 seeds. So a keeper who looks after a
   borrower has sown can still spend a season on a packet with no carrier, which the ticket set out
   to end. Holding the packet back as the season begins avoids it.
3. **An upgrade in mid-season can bring back carriers that were sown seasons ago.** On the old
   version, play the ticket's case 3. In season 3, sow one seed of ordinary packet 5, pull it up, and
   upgrade. In 7 of 8 circles, packet 6 then showed carriers that its last seed lacks, once of
   `honeyed`, though nobody had sown from it that season. Nothing in the reply says so. It lasts
   until the season ends, and upgrading just as a season begins avoids it.
4. **Nine accounts with the invitation can end a new game in one season.** They sowed and pulled up
   all 400 founding seeds, and all 32 traits were lost. No route removes a member.
5. **An outage over a season's end kills second-year plants** that nobody could let flower. Four of
   four were gone at the restart.
6. **One account's stored replies took 1 GB of disk,** where README.md says about 500 MB. That was
   100,000 keyed moves on a full plot, in 23 seconds. Its later ones got 429, and another member
   could still play.
7. **A member who forgets their password is locked out for good,** since no route resets one. Their
   plot and held-back seed stay taken. This one is from reading the routes.

### What README.md calls proved
Its claims hold what it says, with these corrections, which it now has. A count above 0 doesn't
promise a carrier in mid-season, and an upgraded circle's counts may be too high with no sowing. That
other moves leave the counts alone, and that a route shows what's saved, are only tested. Leaving
also offers held-back seed.

## 2027-01-09: where the review above didn't look, at 8911ec9
**No bug found.** The seven points above still stand, since no code has changed.

### What I tried, on the built server
- **The odds,** against README.md: stray fathers among 24,355 seeds in 160 circles, how long seed
  keeps, and the traits of 4,000 founding seeds. Also `diverse`, and that a game that's left to die
  declares each of the 32 traits lost once.
- **A long game:** 219 seasons with 12 members, four varieties in each plot and over 360 packets. No
  move took over 70 ms. Its reports, in pages of three sizes, added up to its points and losses.
- **4,000 circles due at once,** with eight kills while the server ended their seasons. Each got one
  report and its full harvest.
- **The data folder:** reached through a link, opened by a second server, replaced while in use, and
  refusing writes over a season's end. No write was confirmed that couldn't be saved.
- **Other versions:** an upgrade straight from the first (4f46425), killed just after an account was
  deleted, and one with crosses in their fifth and last season. Three older builds each refused the
  newer data, and left it whole.
- **A stranger who floods it:** 300,000 keyed moves with 1 GB of memory, and enough to get 507 with
  256 MB. Another circle still played, and its season ended. With 64 MB, 3,270 new circles made
  sign-ups get 503.
- **Accounts and text:** Portuguese names and passwords in both Unicode forms, a deleted member's
  name and idempotency key taken by a newcomer, a logout and then a kill, another circle's cursor,
  and repeated or unknown JSON fields.

### For the owner to decide
Each follows from a rule as it's written, but could hurt a member.
1. **A clock that's wrong for a moment can stall every circle.** I set the clock a year ahead for five
   seconds, and then put it right. The open season had ended early, and the next was due a year
   later. Three weeks on, it still was. A season's end never moves, and no route or setting repairs
   it. I saw this in a scene with a simulated clock, and not on the built server.
2. **README.md's trial setting also applies to saved circles.** `SEASON=1m tmp/main` uses the same
   data/ as a real run, and each circle there goes at that pace once its open season ends. With
   `SEASON=1s`, a circle that was founded under a longer setting lost all 32 traits and ended within
   12 seconds, for good. Giving the trial its own `DATA` avoids it.
3. **`/healthz` says `ok` while nothing can be saved.** It did so while every sowing got 503 or 507
   and a season was overdue. README.md promises only that the server is up, but a monitor wouldn't
   notice, and members would lose the rest of that season's moves.
4. **Members can't always tell names apart.** `Maria da Conceição` and the same name with two spaces
   are two accounts, and so are `João` and the same with a Cyrillic о. A circle's name may hold a NUL,
   a terminal's escape code or a right-to-left override, which is given back as it came.
