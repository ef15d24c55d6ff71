# Keeping a Seed Variety

This is an HTTP service for a seed saving game. A circle of up to twelve members keeps four invented
Portuguese cabbages, and plays one growing season a week. Each member has a plot, and they all share
a shelf of seed packets. The circle scores for keeping each variety both distinct and diverse. If
you raise too few plants, rare traits slip away. If you leave them open, your neighbors' pollen
blurs the varieties together.

## Your first season
You need Stet, Python 3, and curl 7.82 or later. Build the server, and start a trial whose seasons
last a minute. It has a data folder of its own, which you can delete to start afresh.

```sh
stet build
SEASON=1m DATA=tmp/trial tmp/main
```

Then run this in another terminal:

```sh
field() { python3 -c "import json, sys; print(json.load(sys.stdin)['$1'])"; }
api() { route=$1; shift; curl -s -w '\n' "127.0.0.1:8080$route" -H "Authorization: Bearer $token" "$@"; }

token=$(curl -s 127.0.0.1:8080/join --json '{"name": "ana", "password": "a long password"}' | field token)
circle=/circles/$(api /circles --json '{"name": "Horta do Côa"}' | field id)
api $circle/plot/sow --json '{"packet": 1, "count": 12}'
api $circle/plot/flowering -X PUT --json '{"plants": [1, 2, 3, 5, 8, 9], "net": true}'
sleep 62
api $circle/seasons
```

It signs Ana up, founds a circle, and sows twelve seeds of Roxa from packet 1. It lets six of the
plants flower under a net, and waits for the season to end. The last reply is the season's report,
whose `harvests` show that those six mothers set 18 seeds. They're now on the shelf as packet 5, for
Ana to sow next.

To play with others, send them the `id` and the `invitation` that `api $circle` shows. Each of them
signs up, and then joins with `POST /circles/:id/members`.

## How a season works
1. **Sow** from any packet on the shelf that isn't held back: a founding packet, your own, or a
   neighbor's, within the limits on borrowing below. A plot has room for 24 plants, which come up
   at once.
2. **Look at them.** A plant has two copies of each of eight genes, and shows one trait for each, so
   it may hide another. In the table in src/genes.stet, a trait hides the later ones of its gene.
   You can pull up any plant that you don't want.
3. **Choose which flower,** and whether to net the plot. None flowers unless you say so. A net keeps
   pollen both in and out, but fits over only 8 plants in flower, which set 3 seeds each, not 4.
4. **The season ends.** Each seed's father is another plant that's in flower on some of the same
   days. A plant flowers for ten days, from day 1, 8, 15 or 22, as the earlier of its bloom genes
   says. For each shared day, a father has 20 chances in the same plot, 3 from next door and 1 from
   two plots away. A plant with no partner sets no seed. Each plot gets a packet for each variety
   that set seed, labeled as its mothers were. The mother of a hand cross is apart from all this.
5. **Time passes.** Nets come off, and plants that flowered die. The others stand for one more
   season. Each seed can be sown for the 2 to 5 seasons after its harvest. A trait that nothing
   carries any more is declared lost, and the game ends when no plant or seed is left.

Each variety then scores up to 100 points, over its living plants and viable seeds:
- **Distinct** is the percentage that have only the variety's own genes for color, leaf and head.
- **Diverse** is how safe its other founding traits are. Each counts in full with 20 carriers.
- Its **points** are distinct × diverse ÷ 100, and the circle adds them up from season to season.

The season's report counts the carriers of those other traits in each variety, and the seeds that
stray pollen fathered, but doesn't say which they are.

## Borrowing
A plot borrows when it sows from a packet that it doesn't keep: a founding packet, a neighbor's, or
an empty plot's. Sowing from its own packets counts toward neither of these limits.
- **A plot may borrow 48 seeds a season,** from all packets together, or it gets 409 `borrow_limit`.
  Pulling up gives none back, and nothing carries over. Whoever takes a plot gets what's left, which
  each reply that shows the plot gives as `may_borrow`.
- **Half of a fresh harvest is its keeper's.** In the first season that it can be sown, all
  borrowers together may take half of the seeds that it was harvested with, rounded down, or they
  get 409 `keepers_share`. That's so even if its plot has no member. Founding packets have no such
  share.

Each packet on the shelf has `to_lend`, which is how many of its seeds borrowers could take between
them now, leaving their allowances aside. It's 0 while the packet is held back.

## Crossing by hand
Once you've chosen what flowers, you may name up to three crosses among those plants. The parents of
each must share a day of bloom, and may be of different varieties. A father may serve several
mothers, and may be a mother himself. Each reply that shows your plot lists its `crosses`.
- **The mother is bagged.** She sets 6 seeds, all by that father, with or without a net. Her pollen
  reaches only the mothers that name her, so a plant whose only partners are bagged sets no seed,
  and the circle's `flowering` leaves her out. She still counts toward a net's 8. A plant that's
  only a father flowers as usual.
- **A cross lasts one season.** It's dropped if you pull up a parent, or leave one out of a new
  choice of what flowers.
- **Each cross gets its own packet,** of the mother's variety, which is like any other harvest but
  for its label. Its `parents` has the `plant`, `variety`, `packet` and `traits` of the `mother` and
  the `father`. It's on the shelf, and stays in the report's `harvests` after the packet is gone.
- **The report counts its carriers.** The harvest's `heirlooms` says how many of the six seeds carry
  each of that variety's heirloom traits, shown or hidden, but not which seeds they are.
- **The shelf counts the carriers that are left.** The packet's `heirlooms` is the same list, for
  whoever looks, and as each season begins it counts just the seeds in the packet. A seed that's
  sown leaves the counts at once for the traits that its plant shows, but for those that it hides
  only when the season ends, or the shelf would give them away. So after a sowing a count may be too
  high, though never above the packet's `seeds`. It's never too low, so 0 means none.

Other packets and harvests have null for these fields.

### Rescuing a hidden trait
Say that the reports show Roxa's `honeyed` dwindling, and no plant shows it.
1. **Find it.** Sow six Roxa, from the oldest packet unless you know a better one, and cross them in
   three pairs. This tries it in a new circle, in the shell where you played your first season:
   ```sh
   circle=/circles/$(api /circles --json '{"name": "Horta do Mel"}' | field id)
   api $circle/plot/sow --json '{"packet": 1, "count": 6}'
   api $circle/plot/flowering -X PUT --json '{"plants": [1, 2, 3, 4, 5, 6], "net": true}'
   api $circle/plot/crosses -X PUT --json '{"crosses": [{"mother": 1, "father": 2},
     {"mother": 3, "father": 4}, {"mother": 5, "father": 6}]}'
   sleep 62
   api $circle/packets
   ```
   Look in each new packet's `heirlooms` for something like `{"name":"honeyed","carriers":3}`. If
   none has a carrier, try six more plants.
2. **Bring it out.** Hold back the packet with the most carriers, sow all six seeds, and cross them
   with each other. Where both parents are carriers, about one seed in four will show the trait.
3. **Keep it.** As each season begins, sow the family that has the most carriers on the shelf, and
   cross first any plant that shows the trait. It passes it to all six seeds, whatever its partner.

Fill the rest of the plot from ordinary packets meanwhile, since one small family loses other
traits.

In twenty simulated games of 16 seasons, careful circles lost 66 of their 80 hidden rare traits, and
circles that also did this every season lost 1, but scored about an eighth less in their last
season. Those figures count only the four hidden traits, one for each variety. The owner played ten
careful games each way, and lost 1.3 of those four a game without crosses, and 0.1 when always
crossing. But those games lost 1.4 and 1.5 traits in all. So spend your crosses on a trait that's in
danger.

## Routes
All but the first two rows need the token from `/join` or `/login`. A refusal is
`{"error", "message"}`, and a move that's repeated with its `Idempotency-Key` is made once.

| Route | Body | What it does |
|-|-|-|
| `POST /join`, `POST /login` | `name`, `password` | Signs up, or logs in |
| `GET /varieties`, `GET /healthz` | | Describes the cabbages, or says whether the server is well |
| `POST /logout`, `DELETE /me` | `password`, to delete | Logs out, or deletes your account. A wrong or missing password gets 403 |
| `POST /circles`, `GET /circles` | `name`, to found | Founds a circle, or lists yours |
| `GET /circles/:id` | | Shows its invitation, members, points and losses, and what will flower where |
| `POST /circles/:id/members` | `invitation` | Joins, in the first free plot |
| `DELETE /circles/:id/members/me` | | Leaves |
| `GET /circles/:id/packets` | | Shows the shelf, with the carriers that each hand cross has left |
| `PUT /circles/:id/packets/:packet` | `held_back` | Keeps your packet from borrowers, or offers it again |
| `GET /circles/:id/plot` | | Shows your plants and their traits, your crosses, and what you may still borrow |
| `POST /circles/:id/plot/sow` | `packet`, `count` | Sows |
| `POST /circles/:id/plot/pull` | `plants` | Pulls plants up |
| `PUT /circles/:id/plot/flowering` | `plants`, `net` | Replaces your choice for this season |
| `PUT /circles/:id/plot/crosses` | `crosses`, each a `mother` and a `father` | Replaces your hand crosses for this season |
| `GET /circles/:id/seasons` | | Gives past reports, from the latest |

A list of `plants` has 24 numbers at most, and a plant that's listed twice counts once.

Reports come in pages. `?limit=` is 1 to 100, though large reports end a page sooner, and `?from=`
takes the `next` of the page before. A `?from=` that's unknown, or is another circle's, gives the
first page.

A new circle's name has 1 to 80 characters, and none in U+0000 to U+001F, U+007F to U+009F, U+2028
to U+202E or U+2066 to U+2069, which could garble a terminal. Others get 400 `bad_request`. A circle
that was saved with such a name keeps it.

## Running it for others
After `stet build`, run `tmp/main`. It listens on 127.0.0.1:8080 and saves to data/. `HOST`, `PORT`
and `DATA` change those, and `HOSTS` lists the names that it answers to.

`SEASON` sets the length of a season for new circles, from `1s` to `168h`, which is the usual week.
Any other value stops the server from starting. A circle keeps the length that it was founded with,
however the server is started later.

Know these five limits before you invite anyone:
- **Nobody can remove a member.** One who does harm stays until they choose to leave.
- **Nobody can reset a password.** A member who's locked out keeps their plot and held-back seed.
- **Moves have no rate limit.** One account can have 100,000 replies stored for its idempotency keys
  in a day, which can take about 1 GB of disk for a while.
- **Members' names can look alike,** as `João` does with a Cyrillic о. Their plots tell them apart.
- **One person may take several plots,** with an account for each, since a circle trusts whoever has
  its invitation. Each plot may borrow, so nine of them can use up all the founding seed at once.

### Watching it
`GET /healthz` says `ok`, or gives 503 for a minute after a move is refused because the server
couldn't save it, and while any season is over a minute overdue. Look at the log, the disk and the
memory then. It says `ok` again by itself.

A disk that hangs makes moves wait and doesn't refuse them, so `/healthz` notices it only once a
season is overdue. A refusal by the game's rules doesn't count, and nor as a rule does one by an
account's own limits. But when memory is nearly full, one account's own refusal may count.

### Upgrading
Take a backup before upgrading, since an earlier build can refuse the new data. Circles that an
earlier version saved carry on. One that was saved before circles kept a season length ends its open
season when that's due, and is then weekly. NOTES.md has the other rules for old circles.

### After a wrong clock
A clock that runs ahead looks like an outage. The open seasons end early, which can't be undone, and
the next ones are due by the wrong date, perhaps a year away. To bring those back:
1. **Put the clock right first.** The repair trusts it. If it's behind, sound seasons are moved too,
   and they end early once it's right.
2. Start the server once with `RESCHEDULE=1`. Each open season that's due more than one and a half
   of its circle's seasons away then ends at the circle's first usual time that's at least half a
   season away. That's saved, nothing else changes, and the log says how many were moved.
3. Take the setting away again, so that a later start with a wrong clock doesn't use it.

Any other value of `RESCHEDULE` stops the server from starting.

## What's proved, and what's only tested
`stet prove` shows that something holds for every input, while `stet test --scripts` tries examples,
drawn moves, races and crashes. Most of the proofs compare a circle before and after each change
that any route or job could make (src/fair_play.stet and src/state/rules.stet). So they don't vouch
for data that an earlier version saved. They take the store's library at its word, and sign-in for
who is calling.

### Seed and its parents
It's proved that after its founding, a circle gets seed only at the end of a season. Each new seed
has two different parents among its plants, and of each pair of its genes, one is from each. Those
parents were both in flower on some day, and if either was under a net, they were in the same plot.
The seed is filed under its mother's plot and variety. Ordinary packets get 4 seeds for every plant
that had a partner, or 3 under a net, and none of those has a bagged parent.

It's also proved that a seed stays in its packet until it grows too old, or is sown and becomes a
plant with the same genes. None is copied, altered, moved to another packet or merged with an
identical one, and no plant's genes change. The end of a season keeps just the plants that were sown
in it and didn't flower. A trait is declared lost only then, and exactly if no living plant or
viable seed carries it and it wasn't lost already. Nothing ever carries a lost trait.

The odds of each father and each gene are only tested. So are the founding seed, that nets come off,
the scores and the other counts in a report, and when the game ends.

### Moves and borrowing
It's proved that sowing, pulling up, choosing what flowers and holding back each do what's asked.
They're refused exactly when the seed or plants aren't there, aren't the member's to use, don't fit
the plot or the net, or would pass a limit on borrowing. Choosing what flowers keeps every plant,
and pulling up takes only those that are named. A move takes off a net only when asked to, and
held-back seed is offered again only when its keeper asks, or leaves.

However many moves a season has, it's proved that no plot borrows more than 48 seeds, and that the
other plots take at most half of a fresh harvest (src/borrowing.stet). Both limits are about plots,
and not about people.

Which refusal a sowing gets is only tested, and so are the `may_borrow` and `to_lend` that members
see.

### Hand crosses and their counts
It's proved that a well-formed list of crosses either becomes the plot's, or changes nothing and
gets the first refusal that any of them earns. A cross stands only while both of its parents are in
one plot, and are to flower on some same day. Pulling up and choosing what flowers drop just the
crosses that lose a parent. Each bagged plant gets one packet of 6 seeds, all of them children of
her and the father that was named for her. Its label gives those two plants, with just the traits
that they showed. The report has the same label, and a label never changes.

On the shelf, it's proved that hand crosses have `heirlooms`, and that no other packet does. A count
is never below the carriers in the packet, so 0 means none, and never above the packet's seeds. The
end of a season makes every count exact, and a sowing takes each new plant off the counts of the
traits that it shows. After that, a count above 0 doesn't promise a carrier until the season ends.

It's only tested which lists are bad requests, how the crosses' packets are ordered, and which
traits the shelf lists. So are a report's counts, that the circle's `flowering` leaves out bagged
plants, and that pulling up, holding back and leaving change no count.

### Secrets
The end of a season reveals its report, the losses and points, how many seeds each packet has left,
and how many carriers each hand cross has left. Beyond that, it's proved that the views of a circle,
a plot and the shelf tell nothing of hidden genes, or of how long a seed will keep. Nor does whether
or why a move is refused (src/secrecy.stet).

That proof covers just the views and moves that it lists. The routes around them are only tested, by
comparing their replies in two worlds that differ only in these secrets. Neither the proof nor the
test covers how long a reply takes.

### Members and accounts
It's proved that joining a circle needs its invitation. Within a season, only its members and the
repair change a circle, and no member changes another's plants, crosses, net or held-back seed.
Nobody takes a plot that's in use or removes another member, so only its last member can delete a
circle. An account is deleted only in a request that has passed the library's check of the password,
however new its session is.

It's only tested that this check refuses a wrong password, that strangers can't see a circle, and
which names a new circle may have. So is that leaving, or deleting an account, frees the plot and
its seed and ends the invitation, all at once.

### Seasons and their reports
It's proved that a circle's saved season length never changes, and that no member can move an open
season's end. Only the repair does, to one that's over one and a half seasons away. It leaves from a
half to one and a half seasons to play, and changes nothing else. A report is written only as its
season ends, and never changes.

Two rules aren't proved, but are checked on every change before it's saved. A season ends only once
it's due, and the next one's end is still to come.

It's only tested that a circle's seasons follow its length. So is that the repair is made just with
`RESCHEDULE=1`, finds every stalled season, and keeps to the circle's usual times.

### The server around the game
The rest is only tested. Each route passes on what the member sent, saves the result and shows
what's saved. A crash or a retry doesn't lose or repeat a sowing or a season, and members who race
each other or the end of a season get what their replies say. `/healthz` gives 503 when it should.
That one account's limit on stored replies doesn't set it off is tried by slow/full_memory.stet,
which you have to run by hand.

It's also only tested that old circles carry on, and how the limits on borrowing apply to them. One
that was saved before the shelf had counts gets them from what was saved. Until its open season ends
they may be too high, even for a packet that nobody has sown from in that season. That none is too
low is checked each time they're worked out. That they give no hidden gene away is only tested.
