# Notes

## Open questions
- **Can a circle get rid of a member?** No, and there's no way to reset a password either. So a
  vandal stays, and a member who is locked out keeps their plot and their held-back seed.
- **Should an outage extend the season?** It doesn't. If the server is down as a season ends, it's
  played at the restart, and second-year plants that nobody could let flower die without seed.
- **Should seasons follow Portugal's clocks?** They follow UTC, so the end moves by an hour with
  summer time.
- **Should a member's moves be rate limited?** They aren't. One account can have 100,000 replies
  stored for its idempotency keys in a day, which takes about 500 MB of disk.
- **Does a netted plot separate the plots on either side?** No. Pollen drifts over it.
- **Is there one circle, or many?** The spec speaks of one. The service keeps any number, each
  entered by invitation, so that a stranger who signs up can't shed pollen on a circle's plots.
- **What is a living plant once a season has ended?** Cabbages are biennial, so a plant that isn't
  let flower stands for one more season, and still counts as a carrier of its traits.
- **Is a trait lost from a variety, or from the circle?** From the circle. A trait that survives
  only in another variety isn't declared lost, but its own variety scores less.
- **Is borrowed seed paid back?** No. Every harvest is on offer to the circle unless its keeper
  holds it back, which is the only return.
- **May the shelf show how many of a packet's seeds expired?** Yes. The report gives only the total,
  but members can compare each packet's count before and after a season ends. That tells them about
  seeds that are gone, and a gardener has to know how many are left to sow.

## Rules that must always hold
1. Every gene in a seed comes from one of its two parents. Only the founding seed has none.
2. Plants cross only when their flowering overlaps and no net separates them.
3. A trait is declared lost only when no living plant or viable stored seed carries it.
4. My seed doesn't vanish: it leaves its packet only by being sown, or by growing too old.
5. Nobody else tends my plot or sows seed that I hold back, and strangers can't see my circle.
6. A season is played once, and never before its time, even if the server crashes.
7. Members learn nothing of hidden genes, or of how long a seed will keep, except from the counts
   and losses at the end of a season.
8. A member who's told that they've left is gone, and the invitation that they knew no longer works.
   Deleting an account leaves every circle.
9. No plot borrows more than 48 seeds in a season, whoever tends it.
10. Others never take more than half of my harvest in the season that follows it.

## Other rules
- A member can be in 10 circles at most.
- A circle's invitation is replaced whenever a member leaves.
- A plot that's given up keeps its plants, its choices and its packets, which are no longer held
  back. The next member to take the plot gets them.
- When its last member leaves, a circle is deleted with all that it had.
- A circle's first season starts when it's founded, and each ends at that time of the week.
- After an outage, the season that was open ends and the missed ones aren't played. The next ends at
  the first usual time that's at least half a week away.
- A move belongs to the season that's open when it's saved. A season stays open until the server has
  played it, which can be a moment after it's due.
