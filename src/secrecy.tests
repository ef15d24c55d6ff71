// The proofs stop at the views and the moves that they list. These tests find each route by
// themselves, and compare its whole replies in two worlds that differ only in a secret.
import error
import random { Rng }
import settings
import server/http { Request, Response, SignedIn }
import server/saved_state
import server/scenarios { anonymous }
import server/two_worlds
import server/verbs { Verbs }
import ./calendar { Calendar }
import ./garden { with_contents }
import ./main
import ./players {
  cross, find_plant, found_circle, hold_back, let_flower, offer, pass_week, pull, pull_all, sign_up,
  sow, with_server,
}
import ./seeds { Seed }
import ./state { database }

with scenarios

// Returns a garden that no member should be able to tell from this one. Every seed, and every plant
// in `plot`, hides other genes behind the same traits, and each seed keeps for another time. A
// hand cross's carriers are known, so its seeds only trade the genes that they hide.
fn with_other_secrets(garden: Garden, plot: PlotNumber, edit rng: Rng) -> Garden {
  var plants = copy garden.plants, packets = copy garden.packets
  for edit plant in plants {
    if plant.plot == plot { plant.genome = lookalike_of(plant.genome, edit rng) }
  }

  for edit packet in packets {
    if not packet.is_open_to(plot) { continue }
    traded = with_hidden_genes_traded(packet.seeds.map(seed => seed.genome), edit rng)
    is_cross = packet.parents is not none
    for at, edit seed in packet.seeds {
      seed = Seed {
        genome: if is_cross { traded[at] } else { lookalike_of(seed.genome, edit rng) },
        last_season: garden.season + rng.below(5),
      }
    }
  }

  with_contents(garden, plants, packets)
}

// For each gene, the genomes that show the same trait have their pairs shuffled among them.
fn with_hidden_genes_traded(genomes: [Genome], edit rng: Rng) -> List<Genome> {
  var traded = copy genomes
  for shown in Trait.all {
    places = List.filled_by(genomes.size, i => i).filter(i => genomes[i].shows(shown.gene) == shown)
    var sources = copy places
    rng.shuffle(edit sources)
    at = Int(shown.gene)
    for i, place in places {
      other = genomes[sources[i]]
      traded[place].from_mother[at] = other.from_mother[at]
      traded[place].from_father[at] = other.from_father[at]
    }
  }

  traded
}

fn lookalike_of(genome: Genome, edit rng: Rng) -> Genome {
  var other = genome
  for at in 0..8 {
    shown = min(genome.from_mother[at], genome.from_father[at])
    hidden = u8(rng.between(shown, 3))
    (other.from_mother[at], other.from_father[at]) = if rng.below(2) == 0 {
      (shown, hidden)
    } else {
      (hidden, shown)
    }
  }

  other
}

// Gives the caller's plants, and the seed that's open to them, other secrets.
fn swap_secrets(caller: SignedIn<Text>, request: Request, id: Str) -> Response {
  database.write(request, caller, (state, tx) => {
    var rng = random.new(1)
    _ = state.tend(tx, id, (garden, plot) => garden = with_other_secrets(garden, plot, edit rng))
    http.empty(204)
  })
}

// Tells the member in plot 3 a secret, which shows that the two worlds do differ.
fn read_secret(caller: SignedIn<Text>, request: Request, id: Str) -> Response {
  database.read(request, state => {
    seat = state.seat(caller, id)
    if seat.plot != 3 { fail error.not_found() }
    http.text(200, "{seat.circle.garden.plants.map(plant => plant.genome)}")
  })
}

fn add_routes(edit router: http.Router<Text>) {
  main.add_real_routes(edit router)
  router.write("PUT /laboratory/:id", swap_secrets)
  router.read("GET /laboratory/:id", read_secret)
}

fn serve() {
  with saved_state.Store = database.open(), settings.Given = settings.give(Calendar {}) {
    http.serve(
      "127.0.0.1",
      scenarios.port,
      http.Config {},
      main.real_sign_in,
      http.coded_errors,
      add_routes,
      store: database.upkeep(),
    )
  }
}

fn with_laboratory(scene: fn()) {
  scenarios.run(() => {
    serve() catch _ { return 1 }
    0
  }, scene)
}

fn in_laboratory(circle: Str) -> Text { circle.replace("circles", "laboratory") }

test "no reply or refusal in a season depends on hidden genes or a seed's life" {
  set_time_limit(5m)
  two_worlds.run(
    with_laboratory,
    worlds => {
      (ann, bo, breeder) = (sign_up("ann"), sign_up("bo"), sign_up("breeder"))
      circle = found_circle(ann, neighbors: [bo, breeder])
      _ = sow(ann, circle, 1, 10)
      _ = sow(bo, circle, 2, 6)
      _ = let_flower(ann, circle, [1, 2, 3, 4, 5, 6], net: false)
      _ = sow(breeder, circle, 1, 2)
      _ = let_flower(breeder, circle, [17, 18], net: true)
      expect cross(breeder, circle, [(17, 18)]).status() == 200
      pass_week()
      expect hold_back(ann, circle, 5).status() == 204
      expect let_flower(bo, circle, [11, 12, 13], net: true).status() == 200

      _ = worlds.secretly(owner: breeder, outsiders: [ann, bo], () => {
        expect ann.put(in_laboratory(circle), "").status() == 204
        bo.put(in_laboratory(circle), "")
      })

      // Each move is made, and each refusal is met.
      expect sow(ann, circle, 5, 12).status() == 200
      expect sow(bo, circle, 3, 18).status() == 200
      expect pull(ann, circle, [7, 19]).status() == 200
      expect let_flower(ann, circle, [8, 9, 20, 21], net: true).status() == 200
      expect cross(ann, circle, [(8, 20), (21, 9)]).status() == 200
      (earliest, dourada) = (find_plant(sow(ann, circle, 4, 1), "roxa", first_day: 1), 49)
      expect let_flower(ann, circle, [8, 9, 20, 21, earliest, dourada], net: true).status() == 200
      for _ in 0..2 {
        expect sow(breeder, circle, 4, 24).status() == 200
        expect pull_all(breeder, circle).status() == 200
      }

      refusals = [
        sow(ann, circle, 9, 1),
        offer(bo, circle, 5),
        sow(bo, circle, 5, 1),
        sow(ann, circle, 5, 13),
        sow(bo, circle, 4, 1),
        sow(breeder, circle, 4, 1),
        sow(ann, circle, 6, 4),
        let_flower(ann, circle, [11], net: false),
        let_flower(ann, circle, List.filled_by(9, i => 20 + i), net: true),
        cross(ann, circle, [(8, 10)]),
        cross(ann, circle, [(earliest, dourada)]),
      ]

      expect refusals.map(reply => reply.text_at("error"))
        == Refusal.all.map(refusal => "{refusal}")

      // The shelf counts this cross's carriers.
      for _ in 0..5 {
        expect sow(breeder, circle, 6, 1).status() == 200
        expect ann.get("{circle}/packets").status() == 200
      }
    },
    except: ["PUT /laboratory/:id"],
  )
}

test "a stranger can't tell what a circle has sown" {
  two_worlds.run(
    with_server,
    worlds => {
      (ann, eve) = (sign_up("ann"), sign_up("eve"))
      circle = found_circle(ann)
      _ = found_circle(eve)

      // Both writes go in here, so that the worlds' clocks agree afterward. Ids and reports show
      // them.
      _ = worlds.secretly(owner: ann, outsiders: [eve, anonymous()], () => {
        _ = sow(ann, circle, 1, 24)
        let_flower(ann, circle, [1, 2, 3], net: false)
      })

      pass_week()
    },
    except: ["POST /circles/:id/members"],
  )  // With the invitation, she's no longer a stranger.
}
