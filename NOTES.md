# Notes

## Open questions
There are none.

## Rules that must always hold
1. Every gene in a seed comes from one of its two parents. Only the founding seed has none.
2. Plants cross only when their flowering overlaps and no net separates them.
3. A trait is declared lost only when no living plant or viable stored seed carries it.
4. My seed doesn't vanish: it leaves its packet only by being sown, or by growing too old.
5. Nobody else tends my plot or sows seed that I hold back, and strangers can't see my circle.
6. A season is played once, and never before its time, even if the server crashes.
7. Members learn nothing of hidden genes, or of how long a seed will keep, except from the counts
   and losses at the end of a season. Those include the carriers in each hand cross's packet.
8. A member who's told that they've left is gone, and the invitation that they knew no longer works.
   Deleting an account leaves every circle.
9. No plot borrows more than 48 seeds in a season, whoever tends it.
10. Others never take more than half of my harvest in the season that follows it.
11. Every seed in a hand cross's packet is a child of the two plants on its label.
12. A bagged plant takes and gives no pollen except by hand.
13. The shelf never gives 0 carriers of a trait while a seed in that packet carries it.
14. A circle keeps the season length that it was founded with, however the server is started.
15. My account is deleted only by a request that has its password.
16. Only the repair moves a season's end, and it leaves at least half a season to play.

## Other rules
### Members
- A member can be in 10 circles at most.
- A circle whose game has ended can still be joined.
- Logging out ends only the session that asks.
- A member who leaves gives up their plot, and the circle gets a new invitation. The plot keeps its
  plants, choices, hand crosses and packets for its next member, but no packet stays held back. When
  the last member leaves, the circle is deleted with all that it had.

### The garden
- Borrowed seed isn't paid back.
- A sowing gets any other refusal before `borrow_limit`, and that before `keepers_share`. A list of
  hand crosses gets the first of these that any cross in it earns: `bad_request`, `no_such_plant`,
  `not_flowering`, `no_overlap`. A refused move changes nothing, and counts toward no limit.
- A cross that's dropped doesn't come back by itself, and its mother is an ordinary plant again.
- Hand crosses' packets are numbered after all of the season's ordinary ones, by plot and then by
  mother.
- A net covers only its own plot, so pollen drifts over it.
- A trait is lost from the circle, and not from a variety. One that survives only in another variety
  isn't declared lost, but its own variety scores less.
- The shelf's counts give no secret away within a season. But a member who compares them across a
  season's end may work out what a sown plant hides, how many of a packet's seeds expired, and what
  those carried. Rule 7 allows that.

### Time
- A circle's first season starts when it's founded, and its usual times are whole seasons from then.
  They're in UTC, so a weekly circle's end moves by an hour with Portugal's summer time.
- A move belongs to the season that's open when it's saved. A season stays open until the server has
  played it, which can be a moment after it's due.
- An outage doesn't extend a season. If the open one came due, it ends at the restart, and the
  missed ones aren't played. The next ends at the first usual time that's at least half a season
  away.

### The server
- An empty `SEASON` or `RESCHEDULE` counts as not set.
- The repair is made before the server answers anyone. If it can't be saved, the server doesn't
  start.
- For `/healthz`, a move is any change to a circle, including founding, joining, leaving and
  deleting an account. Signing up, in or out isn't one. A move whose saving is in doubt counts as
  refused, and a restart forgets the ones that were refused before it.

### Circles that an earlier version saved
- If there were no limits on borrowing, nothing counts as borrowed yet in the season that's open,
  and a fresh packet's half is of the seeds that it holds at the upgrade.
- If the shelf had no counts, it has the usual ones from the upgrade on. But where a plant was
  pulled up earlier in the season that's open, the hand crosses of its variety start from their
  reports' counts of all six seeds, until that season ends.
