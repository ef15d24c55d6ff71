# Notes

## Open questions
- **Should one person be able to take several plots?** They can. Every member knows the invitation,
  anyone can sign up, and the allowance is the plot's. So someone who brings in enough accounts to
  have nine plots can still use up all 400 founding seeds in the first season. A new account that
  takes an empty plot also keeps its packets, and may sow them all. Stopping that would take a say in
  who joins, or a limit for the whole circle.

## Rules that must always hold
1. Every gene in a seed comes from one of its two parents. Only the founding seed has none.
2. Plants cross only when their flowering overlaps and no net separates them.
3. A trait is declared lost only when no living plant or viable stored seed carries it.
4. My seed doesn't vanish: it leaves its packet only by being sown, or by growing too old.
5. Nobody else tends my plot or sows seed that I hold back, and strangers can't see my circle.
6. A season is played once, and never before its time, even if the server crashes.
7. Members learn nothing of hidden genes, or of how long a seed will keep, except from the counts
   and losses at the end of a season.
8. A member who's told that they've left is gone, and the invitation that they knew no longer works.
   Deleting an account leaves every circle.
9. No plot borrows more than 48 seeds in a season, whoever tends it.
10. Others never take more than half of my harvest in the season that follows it.

## Other rules
- The service keeps any number of circles, each entered by invitation.
- A member can be in 10 circles at most.
- A circle's invitation is replaced whenever a member leaves.
- A plot that's given up keeps its plants, its choices and its packets, which are no longer held
  back. The next member to take the plot gets them.
- When its last member leaves, a circle is deleted with all that it had.
- Borrowed seed isn't paid back.
- A sowing gets any other refusal before `borrow_limit`, and that before `keepers_share`. A refused
  sowing counts for nothing.
- In a circle that was saved before there were limits on borrowing, nothing counts as borrowed yet
  in the season that's open, and a fresh packet's half is of the seeds that it holds at the upgrade.
- A net covers only its own plot, so pollen drifts over it.
- A plant that stands for a second season counts as a carrier of its traits.
- A trait is lost from the circle, and not from a variety. One that survives only in another variety
  isn't declared lost, but its own variety scores less.
- The shelf may show how many of a packet's seeds expired, to a member who compares its counts.
- A circle's first season starts when it's founded, and each ends at that time of the week, in UTC.
  So the end moves by an hour with Portugal's summer time.
- An outage doesn't extend a season. If the open one came due, it ends at the restart, and the missed
  ones aren't played. The next ends at the first usual time that's at least half a week away.
- A move belongs to the season that's open when it's saved. A season stays open until the server has
  played it, which can be a moment after it's due.
