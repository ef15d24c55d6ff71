# Keeping a Seed Variety

An HTTP service for a seed saving game. A circle of up to twelve members keeps four invented
Portuguese cabbages, and plays one growing season a week. Raise too few plants and rare traits slip
away. Leave them open, and the neighbors' pollen blurs the varieties together.

## Running it

    stet build
    tmp/main

It listens on 127.0.0.1:8080 and saves to data/. `HOST`, `PORT` and `DATA` change those, and `HOSTS`
lists the names that it answers to. To try it without waiting a week, run `SEASON=1m tmp/main`. Then:

```sh
field() { python3 -c "import json, sys; print(json.load(sys.stdin)['$1'])"; }
api() { route=$1; shift; curl -s "127.0.0.1:8080$route" -H "Authorization: Bearer $token" "$@"; }

token=$(curl -s 127.0.0.1:8080/join --json '{"name": "ana", "password": "a long password"}' | field token)
circle=/circles/$(api /circles --json '{"name": "Horta do Côa"}' | field id)
api $circle/plot/sow --json '{"packet": 1, "count": 12}'
api $circle/plot/flowering -X PUT --json '{"plants": [1, 2, 3, 5, 8, 9], "net": true}'
sleep 62
api $circle/seasons
```

## A season
1. **Sow** from any packet on the shelf that isn't held back: a founding packet, your own, or a
   neighbor's. A plot has room for 24 plants, which come up at once.
2. **Look at them.** A plant has two copies of each of eight genes, and shows one trait for each, so
   it may hide another. In the table in src/genes.stet, a trait hides the later ones of its gene.
   You can pull up any plant that you don't want.
3. **Choose which flower,** and whether to net the plot. None flowers unless you say so. A net keeps
   pollen both in and out, but fits over only 8 plants in flower, which set 3 seeds each, not 4.
4. **The week ends.** Each seed's father is another plant that's in flower on some of the same days.
   A plant flowers for ten days, from day 1, 8, 15 or 22, as the earlier of its bloom genes says.
   For each shared day, a father has 20 chances in the same plot, 3 from next door and 1 from two
   plots away. A plant with no partner sets no seed. Each plot gets a packet for each variety that
   set seed, labeled as its mothers were.
5. **Time passes.** Nets come off, and plants that flowered die. The others stand for one more
   season. Each seed can be sown for the 2 to 5 seasons after its harvest. A trait that nothing
   carries any more is declared lost, and the game ends when no plant or seed is left.

Each variety then scores up to 100 points, over its living plants and viable seeds:
- **Distinct** is the percentage that have only the variety's own genes for color, leaf and head.
- **Diverse** is how safe its other founding traits are. Each counts in full with 20 carriers.
- Its **points** are distinct × diverse ÷ 100, and the circle adds them up from season to season.

The season's report counts each trait's carriers, and the seeds that stray pollen fathered, but
doesn't say which they are.

## Routes
All but the first two rows need the token from `/join` or `/login`. A refusal is
`{"error", "message"}`, and a move that's repeated with its `Idempotency-Key` is made once.

| Route | Body | What it does |
|-|-|-|
| `POST /join`, `POST /login` | `name`, `password` | Signs up, or logs in |
| `GET /varieties`, `GET /healthz` | | Describes the cabbages, or says that the server is up |
| `POST /logout`, `DELETE /me` | `password`, to delete | Logs out, or deletes your account |
| `POST /circles`, `GET /circles` | `name`, to found | Founds a circle, or lists yours |
| `GET /circles/:id` | | Its invitation, members, points and losses, and what will flower where |
| `POST /circles/:id/members` | `invitation` | Joins, in the first free plot |
| `DELETE /circles/:id/members/me` | | Leaves |
| `GET /circles/:id/packets` | | The shelf |
| `PUT /circles/:id/packets/:packet` | `held_back` | Keeps your packet from borrowers, or offers it again |
| `GET /circles/:id/plot` | | Your plants and their traits |
| `POST /circles/:id/plot/sow` | `packet`, `count` | Sows |
| `POST /circles/:id/plot/pull` | `plants` | Pulls plants up |
| `PUT /circles/:id/plot/flowering` | `plants`, `net` | Replaces your choice for this season |
| `GET /circles/:id/seasons` | | Past reports, from the latest. `?limit=` is 1 to 100, and `?from=` takes a page's `next` |

## What's proved, and what isn't
Proved, of a circle's game:
- Every new seed has two different parents, and of each pair of its genes, one is from each.
- Those parents were both in flower on some day, and no net stood between them.
- When a season ends, a trait is declared lost exactly if no living plant or viable seed carries it
  and it wasn't lost already. Nothing ever carries a lost trait.
- Sowing takes just the seeds that it's asked for, and each becomes a plant with the same genes. A
  held-back packet is sown only in its keeper's plot. No other move takes seed from a packet.
- The end of a season keeps every viable seed, and no seed that's too old.

Checked on every change, before it's saved: within a season, only its members change a circle, and
nobody changes another's plants, net or held-back seed. A season ends only once it's due, and with a
report, which never changes.

Only tested: that a plant with a partner does set seed, the odds of each father and each gene, which
plants flower and die, the room in a plot and under a net, the scores, and the calendar. So are the
routes, which includes that strangers can't see a circle, and that a crash or a retry doesn't lose
or repeat a sowing or a season.
