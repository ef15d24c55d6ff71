# Notes

## Open questions
There are none.

## Rules that must always hold
1. Every gene in a seed comes from one of its two parents. Only the founding seed has none.
2. Plants cross only when their flowering overlaps and no net separates them.
3. A trait is declared lost only when no living plant or viable stored seed carries it.
4. My seed doesn't vanish: it leaves its packet only by being sown, or by growing too old.
5. Nobody else tends my plot or sows seed that I hold back, and strangers can't see my circle.
6. A season is played once, and never before its time, even if the server crashes.
7. Members learn nothing of hidden genes, or of how long a seed will keep, except from the counts
   and losses at the end of a season. Those include the carriers in each hand cross's packet.
8. A member who's told that they've left is gone, and the invitation that they knew no longer works.
   Deleting an account leaves every circle.
9. No plot borrows more than 48 seeds in a season, whoever tends it.
10. Others never take more than half of my harvest in the season that follows it.
11. Every seed in a hand cross's packet is a child of the two plants on its label.
12. A bagged plant takes and gives no pollen except by hand.
13. The shelf never gives 0 carriers of a trait while a seed in that packet carries it.
14. A circle keeps the season length that it was founded with, however the server is started.
15. My account is deleted only by a request that has its password.
16. Only the repair moves a season's end, and it leaves at least half a season to play.

## Other rules
- The service keeps any number of circles, each entered by invitation.
- A member can be in 10 circles at most.
- One person may take several plots, with an account for each. A circle trusts whoever has its
  invitation.
- A circle's invitation is replaced whenever a member leaves.
- A plot that's given up keeps its plants, its choices, its hand crosses and its packets, which are
  no longer held back. The next member to take the plot gets them.
- When its last member leaves, a circle is deleted with all that it had.
- Borrowed seed isn't paid back.
- A sowing gets any other refusal before `borrow_limit`, and that before `keepers_share`. A refused
  sowing counts for nothing.
- In a circle that was saved before there were limits on borrowing, nothing counts as borrowed yet
  in the season that's open, and a fresh packet's half is of the seeds that it holds at the upgrade.
- A list of hand crosses gets the first of these that any cross in it earns: `bad_request`,
  `no_such_plant`, `not_flowering`, `no_overlap`. A refused list changes nothing.
- A cross that's dropped doesn't come back by itself, and its mother is an ordinary plant again.
- Hand crosses' packets are numbered after all of the season's ordinary ones, by plot and then by
  mother.
- What was harvested before there were hand crosses has null for `parents` and `heirlooms`.
- As a season begins, the shelf's `heirlooms` count just the seeds that each hand cross has left.
  Within it, a sown seed leaves the counts of the traits that its plant shows, and no count is above
  the packet's `seeds`. A trait that it hides leaves them only at the season's end, for rule 7.
  Pulling the plant up changes no count.
- A member who compares the shelf's counts across a season's end may work out what a sown plant
  hides, or what an expired seed carried. Rule 7 allows that.
- In a circle that was saved before the shelf had counts, the same holds from the upgrade on. But if
  a plant was pulled up earlier in the season that's open, the hand crosses of its variety start
  from their reports' counts of all six seeds, until that season ends.
- A net covers only its own plot, so pollen drifts over it.
- A plant that stands for a second season counts as a carrier of its traits.
- A trait is lost from the circle, and not from a variety. One that survives only in another variety
  isn't declared lost, but its own variety scores less.
- The shelf may show how many of a packet's seeds expired, to a member who compares its counts.
- A circle's first season starts when it's founded, and its usual times are whole seasons from then.
  They're in UTC, so a weekly circle's end moves by an hour with Portugal's summer time.
- An outage doesn't extend a season. If the open one came due, it ends at the restart, and the missed
  ones aren't played. The next ends at the first usual time that's at least half a season away.
- The repair is made before the server answers anyone. If it can't be saved, the server doesn't start.
- An empty `RESCHEDULE` counts as not set, as an empty `SEASON` does.
- For `/healthz`, a move is any change to a circle, including founding, joining, leaving and deleting
  an account. Signing up, in or out isn't one. A move whose saving is in doubt counts as refused.
- A restart forgets the moves that couldn't be saved before it.
- A move belongs to the season that's open when it's saved. A season stays open until the server has
  played it, which can be a moment after it's due.
