# Keeping a Seed Variety

An HTTP service for a seed saving game. A circle of up to twelve members keeps four invented
Portuguese cabbages, and plays one growing season a week. Raise too few plants and rare traits slip
away. Leave them open, and the neighbors' pollen blurs the varieties together.

## Running it

    stet build
    tmp/main

It listens on 127.0.0.1:8080 and saves to data/. `HOST`, `PORT` and `DATA` change those, and `HOSTS`
lists the names that it answers to. `SEASON` sets the length of a season, from 1s to a week, for new
circles only. A circle keeps the length that it was founded with, however the server is started. One
that was saved before circles kept a length ends its open season when that's due, and is then weekly.

To try it without waiting a week, run `SEASON=1m DATA=tmp/trial tmp/main`, which keeps the trial's
circles out of your real data. Then:

```sh
field() { python3 -c "import json, sys; print(json.load(sys.stdin)['$1'])"; }
api() { route=$1; shift; curl -s "127.0.0.1:8080$route" -H "Authorization: Bearer $token" "$@"; }

token=$(curl -s 127.0.0.1:8080/join --json '{"name": "ana", "password": "a long password"}' | field token)
circle=/circles/$(api /circles --json '{"name": "Horta do Côa"}' | field id)
api $circle/plot/sow --json '{"packet": 1, "count": 12}'
api $circle/plot/flowering -X PUT --json '{"plants": [1, 2, 3, 5, 8, 9], "net": true}'
sleep 62
api $circle/seasons
```

Before you run it for others, know its five limits:
- **Nobody can remove a member.** One who does harm stays until they choose to leave.
- **Nobody can reset a password.** A member who's locked out keeps their plot and held-back seed.
- **Moves have no rate limit.** One account can have 100,000 replies stored for its idempotency keys
  in a day, which can take about 1 GB of disk for a while.
- **Members' names can look alike,** as `João` does with a Cyrillic о. Their plots tell them apart.
- **One person may take several plots,** with an account for each, since a circle trusts whoever has
  its invitation. Each plot may borrow, so nine of them can use up all the founding seed at once.

### Watching it
`GET /healthz` says `ok`, or gives 503 for a minute after a move is refused because the server
couldn't save it, and while any season is over a minute overdue. Look at the log, the disk and the
memory then. It says `ok` again by itself. A refusal by the game's rules, or by one account's own
limits, doesn't count.

### After a wrong clock
A clock that runs ahead looks like an outage. The open seasons end early, which can't be undone, and
the next ones are due by the wrong date, perhaps a year away. To bring those back:
1. **Put the clock right first.** The repair trusts it. If it's behind, sound seasons are moved too,
   and they end early once it's right.
2. Start the server once with `RESCHEDULE=1`. Each open season that's due more than one and a half of
   its circle's seasons away then ends at the circle's first usual time that's at least half a season
   away. That's saved, nothing else changes, and the log says how many were moved.
3. Take the setting away again, so that a later start with a wrong clock doesn't use it.

Any other value of `RESCHEDULE` stops the server from starting.

## A season
1. **Sow** from any packet on the shelf that isn't held back: a founding packet, your own, or a
   neighbor's, within the limits on borrowing below. A plot has room for 24 plants, which come up
   at once.
2. **Look at them.** A plant has two copies of each of eight genes, and shows one trait for each, so
   it may hide another. In the table in src/genes.stet, a trait hides the later ones of its gene.
   You can pull up any plant that you don't want.
3. **Choose which flower,** and whether to net the plot. None flowers unless you say so. A net keeps
   pollen both in and out, but fits over only 8 plants in flower, which set 3 seeds each, not 4.
4. **The week ends.** Each seed's father is another plant that's in flower on some of the same days.
   A plant flowers for ten days, from day 1, 8, 15 or 22, as the earlier of its bloom genes says.
   For each shared day, a father has 20 chances in the same plot, 3 from next door and 1 from two
   plots away. A plant with no partner sets no seed. Each plot gets a packet for each variety that
   set seed, labeled as its mothers were. The mother of a hand cross is apart from all this.
5. **Time passes.** Nets come off, and plants that flowered die. The others stand for one more
   season. Each seed can be sown for the 2 to 5 seasons after its harvest. A trait that nothing
   carries any more is declared lost, and the game ends when no plant or seed is left.

Each variety then scores up to 100 points, over its living plants and viable seeds:
- **Distinct** is the percentage that have only the variety's own genes for color, leaf and head.
- **Diverse** is how safe its other founding traits are. Each counts in full with 20 carriers.
- Its **points** are distinct × diverse ÷ 100, and the circle adds them up from season to season.

The season's report counts the carriers of those other traits in each variety, and the seeds that
stray pollen fathered, but doesn't say which they are.

## Crossing by hand
Once you've chosen what flowers, you may name up to three crosses among those plants. The parents of
each must share a day of bloom, and may be of different varieties. A father may serve several
mothers, and may be a mother himself. Each reply that shows your plot lists its `crosses`.
- **The mother is bagged.** She sets 6 seeds, all by that father, with or without a net. Her pollen
  reaches only the mothers that name her, so a plant whose only partners are bagged sets no seed, and
  the circle's `flowering` leaves her out. She still counts toward a net's 8. A plant that's only a
  father flowers as usual.
- **A cross lasts one season.** It's dropped if you pull up a parent, or leave one out of a new
  choice of what flowers.
- **Each cross gets its own packet,** of the mother's variety, which is like any other harvest but
  for its label. Its `parents` has the `plant`, `variety`, `packet` and `traits` of the `mother` and
  the `father`. It's on the shelf, and stays in the report's `harvests` after the packet is gone.
- **The report counts its carriers.** The harvest's `heirlooms` says how many of the six seeds carry
  each of that variety's heirloom traits, shown or hidden, but not which seeds they are.
- **The shelf counts the carriers that are left.** The packet's `heirlooms` is the same list, for
  whoever looks, and as each season begins it counts just the seeds in the packet. A seed that's
  sown leaves the counts at once for the traits that its plant shows, but for those that it hides
  only when the season ends, or the shelf would give them away. So after a sowing a count may be too
  high, though never above the packet's `seeds`. It's never too low, so 0 means none.

Other packets and harvests have null for these fields.

### Rescuing a hidden trait
Say that the reports show Roxa's `honeyed` dwindling, and no plant shows it.
1. **Find it.** Sow six Roxa, from the oldest packet unless you know a better one, and cross them in
   three pairs. In a new circle, with the shell functions above:
   ```sh
   api $circle/plot/sow --json '{"packet": 1, "count": 6}'
   api $circle/plot/flowering -X PUT --json '{"plants": [1, 2, 3, 4, 5, 6], "net": true}'
   api $circle/plot/crosses -X PUT --json '{"crosses": [{"mother": 1, "father": 2},
     {"mother": 3, "father": 4}, {"mother": 5, "father": 6}]}'
   ```
   When the season ends, run `api $circle/packets`, and look in each packet's `heirlooms` for
   something like `{"name": "honeyed", "carriers": 3}`. If none has a carrier, try six more
   plants.
2. **Bring it out.** Hold back the packet with the most carriers, sow all six seeds, and cross them
   with each other. Where both parents are carriers, about one seed in four will show the trait.
3. **Keep it.** As each season begins, sow the family that has the most carriers on the shelf, and
   cross first any plant that shows the trait. It passes it to all six seeds, whatever its partner.

Fill the rest of the plot from ordinary packets meanwhile, since one small family loses other traits.
In twenty simulated games of 16 seasons, careful circles lost 66 of their 80 hidden rare traits, and
circles that also did this every season lost 1. But they scored about an eighth less in their last
season, so spend your crosses on a trait that's in danger.

## Borrowing
A plot borrows when it sows from a packet that it doesn't keep: a founding packet, a neighbor's, or
an empty plot's. Sowing from its own packets counts toward neither of these limits.
- **A plot may borrow 48 seeds a season,** from all packets together, or it gets 409 `borrow_limit`.
  Pulling up gives none back, and nothing carries over. Whoever takes a plot gets what's left, which
  each reply that shows the plot gives as `may_borrow`.
- **Half of a fresh harvest is its keeper's.** In the first season that it can be sown, all borrowers
  together may take half of the seeds that it was harvested with, rounded down, or they get 409
  `keepers_share`. That's so even if its plot has no member. Founding packets have no such share.

Each packet on the shelf has `to_lend`, which is how many of its seeds borrowers could take between
them now, leaving their allowances aside. It's 0 while the packet is held back.

## Routes
All but the first two rows need the token from `/join` or `/login`. A refusal is
`{"error", "message"}`, and a move that's repeated with its `Idempotency-Key` is made once.

| Route | Body | What it does |
|-|-|-|
| `POST /join`, `POST /login` | `name`, `password` | Signs up, or logs in |
| `GET /varieties`, `GET /healthz` | | Describes the cabbages, or says whether the server is well |
| `POST /logout`, `DELETE /me` | `password`, to delete | Logs out, or deletes your account. A wrong or missing password gets 403 |
| `POST /circles`, `GET /circles` | `name`, to found | Founds a circle, or lists yours |
| `GET /circles/:id` | | Its invitation, members, points and losses, and what will flower where |
| `POST /circles/:id/members` | `invitation` | Joins, in the first free plot |
| `DELETE /circles/:id/members/me` | | Leaves |
| `GET /circles/:id/packets` | | The shelf, with the carriers that each hand cross has left |
| `PUT /circles/:id/packets/:packet` | `held_back` | Keeps your packet from borrowers, or offers it again |
| `GET /circles/:id/plot` | | Your plants and their traits, your crosses, and what you may still borrow |
| `POST /circles/:id/plot/sow` | `packet`, `count` | Sows |
| `POST /circles/:id/plot/pull` | `plants` | Pulls plants up |
| `PUT /circles/:id/plot/flowering` | `plants`, `net` | Replaces your choice for this season |
| `PUT /circles/:id/plot/crosses` | `crosses`, each a `mother` and a `father` | Replaces your hand crosses for this season |
| `GET /circles/:id/seasons` | | Past reports, from the latest. `?limit=` is 1 to 100, though large reports end a page sooner, and `?from=` takes a page's `next` |

A new circle's name has 1 to 80 characters, and none in U+0000 to U+001F, U+007F to U+009F, U+2028 to
U+202E or U+2066 to U+2069, which could garble a terminal. Others get 400 `bad_request`. A circle that
was saved with such a name keeps it.

## What's proved, and what isn't
**Proved of the saved circle, after every route and job** (src/fair_play.stet and `State.rules`):
- After its founding, a circle gets seed only at the end of a season. Each new seed has two
  different parents among its plants, and of each pair of its genes, one is from each.
- Those parents were both in flower on some day, by the days above. If either was under a net, they
  were in the same plot.
- Each new seed is filed under its mother's plot and variety. Each plot's ordinary packets get, of
  each variety, 4 seeds for every plant that had a partner, or 3 under a net. No seed in them has a
  bagged parent.
- Each bagged plant gets one packet of 6 seeds, all of them children of her and the father that was
  named for her. Its label gives those two plants, with just the traits that they showed. The report
  has the same label, and a label never changes.
- A cross stands only while both of its parents are in one plot, and are to flower on some same day.
- A trait is declared lost only at the end of a season, and then exactly if no living plant or
  viable seed carries it and it wasn't lost already. Nothing ever carries a lost trait.
- A seed stays in its packet until it's sown, and becomes a plant with the same genes, or until it's
  too old. None is copied, altered, moved to another packet or merged with an identical one.
- No plant's genes change. The end of a season keeps just the plants that didn't flower and were
  sown in it.
- However many moves a season has, no plot borrows more than 48 seeds, and the other plots take at
  most half of a packet that was harvested as it began (src/borrowing.stet). Both limits are about
  plots, and not about people.
- Within a season, only its members and the repair change a circle, and no member changes another's
  plants, crosses, net or held-back seed. Nobody takes a plot that's in use or removes another
  member, so only its last member can delete a circle.
- A circle's saved season length never changes. That its seasons follow it is only tested.
- No member can move an open season's end. Only a repair does, to one that's over one and a half
  seasons away. It leaves from a half to one and a half seasons to play, and changes nothing else.
- A report is written only as its season ends, and never changes.

These proofs compare a circle before and after each change, so they don't vouch for data that an
earlier version saved. They take the store's library at its word, and sign-in for who is calling.

**Proved of each move:**
- Sowing, pulling up, choosing what flowers and holding back each do what's asked. They're refused
  exactly when the seed or plants aren't there, aren't the member's to use, don't fit the plot or
  the net, or would pass a limit on borrowing.
- Choosing what flowers keeps every plant, and pulling up takes only those that are named. Each
  drops just the crosses that lose a parent.
- A well-formed list of crosses either becomes the plot's, or changes nothing and gets the first
  refusal that any of them earns.
- A move takes off a net only when asked to. Held-back seed is offered again only when its keeper
  asks, or leaves.
- Joining a circle needs its invitation.
- An account is deleted only in a request that has passed the library's check of the password, with
  no grace for a new session (src/main.stet). That the check refuses a wrong one is only tested.

**Proved of the shelf** (src/shelf_counts.stet and `shelf_view`):
- Hand crosses have `heirlooms`, and no other packet does.
- A count is never below the carriers in the packet, so 0 means none. Nor is it above the packet's
  seeds.
- When a season ends, every count is made exact.
- A sowing takes each new plant off the counts of the traits that it shows. A count may then be too
  high until the season ends, so one above 0 doesn't promise a carrier.

A circle that was saved before the shelf had counts is an exception until its open season ends. Its
counts are worked out from what was saved, and may be too high even for a packet that nobody has sown
from in that season. That none is too low is checked each time they're worked out.

**Proved of the secrets** (src/secrecy.stet): the end of a season reveals its report, the losses and
points, how many seeds each packet has left, and how many carriers each hand cross has left. Beyond
that, the views of a circle, a plot and the shelf tell nothing of hidden genes, or of how long a seed
will keep. Nor does whether or why a move is refused. The proof covers just the views and moves that
it lists. The routes around them are tested, by comparing their replies in two worlds that differ
only in these secrets. Neither the proof nor the test covers how long a reply takes.

**Checked on every change, before it's saved:** a season ends only once it's due, and the next one's
end is still to come. The last four points of the first list are checked then too.

**Only tested:**
- **The game:** the odds of each father and each gene, the founding seed, that nets come off, the
  scores and the other counts in a report, the calendar, and when the game ends.
- **The routes:** that each passes on what the member sent, saves the result and shows what's saved,
  which names a new circle may have, and that strangers can't see a circle.
- **Crashes and races:** that a crash or a retry doesn't lose or repeat a sowing or a season, and
  that members who race each other or the end of a season get what their replies say.
- **The repair:** that it's made just with `RESCHEDULE=1`, finds every stalled season, and keeps to
  the circle's usual times.
- **Health:** when `/healthz` gives 503, and that one account's limit on stored replies doesn't count
  (slow/full_memory.stet).
- **Leaving, or deleting an account:** that it frees the plot and its seed and ends the invitation,
  all at once.
- **Borrowing:** which refusal a sowing gets, and the `may_borrow` and `to_lend` that members see.
- **Hand crosses:** which lists are bad requests, the order of their packets, a report's counts in
  `heirlooms`, and that the circle's `flowering` leaves out bagged plants.
- **The shelf:** which traits it lists, and that pulling up, holding back and leaving change no
  count.
- **Circles that an earlier version saved:** that they carry on, how the limits on borrowing apply to
  them, the counts that their crosses get, and that those give no hidden gene away.
