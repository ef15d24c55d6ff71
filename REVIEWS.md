# Reviews

## 2027-01-09: the whole service, at 8b79cf4
**No bug found.**

### What I tried, on the built server
- Random games of up to 15 seasons, with 4 and with 12 members and up to 297 packets, against a
  model of README.md's rules. It checked refusals of sowings, harvest sizes, crosses' labels, that
  seed adds up, populations, points and pages of reports. It also held about 70,000 of the shelf's
  counts to what the reports and the sown plants allow. The server was killed in every season.
- Upgrades in mid-season, on data from the built version before the shelf's counts, and through it
  from the version before the limits on borrowing.
- A stranger, repeated and reused idempotency keys, odd names, numbers and cursors, and a game played
  to its end. Races to join, to sow a packet's last seeds, to repeat a key and to leave.
- A data file cut in half. After a clean stop the server refuses it. After a kill it starts without
  the later writes, and logs that it dropped a torn end. That's the store library's way.

### For the owner to decide
These look deliberate, or are gaps that README.md or NOTES.md names. Each could hurt a member.
1. **A wrong password can delete an account.** Within ten minutes of signing up, `DELETE /me` with
   `{"password": "not my password"}` gave 204, and the account was gone. A circle goes with its last
   member. After ten minutes the same request gets 403. The code means to allow those minutes, but
   README.md says that deleting takes the password, and neither it nor NOTES.md mentions them.
2. **In mid-season the shelf can show a carrier that's gone** (the open question in NOTES.md). A
   cross had 1 carrier of `blooms_early`, and a neighbor sowed 3 of its seeds. The shelf gave 1 for
   the rest of the season, and 0 in the next, with the same 3 seeds. So a keeper who looks after a
   borrower has sown can still spend a season on a packet with no carrier, which the ticket set out
   to end. Holding the packet back as the season begins avoids it.
3. **An upgrade in mid-season can bring back carriers that were sown seasons ago.** On the old
   version, play the ticket's case 3. In season 3, sow one seed of ordinary packet 5, pull it up, and
   upgrade. In 7 of 8 circles, packet 6 then showed carriers that its last seed lacks, once of
   `honeyed`, though nobody had sown from it that season. Nothing in the reply says so. It lasts
   until the season ends, and upgrading just as a season begins avoids it.
4. **Nine accounts with the invitation can end a new game in one season.** They sowed and pulled up
   all 400 founding seeds, and all 32 traits were lost. No route removes a member.
5. **An outage over a season's end kills second-year plants** that nobody could let flower. Four of
   four were gone at the restart.
6. **One account's stored replies took 1 GB of disk,** where README.md says about 500 MB. That was
   100,000 keyed moves on a full plot, in 23 seconds. Its later ones got 429, and another member
   could still play.
7. **A member who forgets their password is locked out for good,** since no route resets one. Their
   plot and held-back seed stay taken. This one is from reading the routes.

### What README.md calls proved
Its claims hold what it says, with these corrections, which it now has. A count above 0 doesn't
promise a carrier in mid-season, and an upgraded circle's counts may be too high with no sowing. That
other moves leave the counts alone, and that a route shows what's saved, are only tested. Leaving
also offers held-back seed.
