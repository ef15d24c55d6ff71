// The routes by which a member tends their own plot. Each replies with the plot as it then is.
import json { Json }
import server/http { Request, Response, SignedIn }
import server/verbs { Verbs }
import ./genes { Trait }
import ./hand_crosses { HandCross, HandCrosses }
import ./health
import ./plants { Bloom, Plant, PlantCount, plot_room }
import ./state { Seat, database }
import ./varieties { Variety }

pub fn add_routes(edit router: http.Router<Text>) {
  router.read("GET /circles/:id/plot", show)
  router.write("POST /circles/:id/plot/sow", sow_seed)
  router.write("POST /circles/:id/plot/pull", pull_plants)
  router.write("PUT /circles/:id/plot/flowering", choose_flowering)
  router.write("PUT /circles/:id/plot/crosses", choose_crosses)
}

// This has the traits that the plant shows, and never those that it hides.
pub data PlantView is Json {
  plant: Int,
  variety: Variety,
  packet: Int,
  sown_in: Int,
  traits: List<Trait>,
  bloom: Bloom,
  flowering: Bool,
}

pub fn plant_view(plant: Plant) -> PlantView {
  PlantView {
    plant: plant.number,
    variety: plant.variety,
    packet: plant.packet,
    sown_in: plant.sown_in,
    traits: plant.traits(),
    bloom: plant.bloom(),
    flowering: plant.is_flowering,
  }
}

pub data PlotView is Json {
  season: Int,
  plot: Int,
  net: Bool,
  may_borrow: Int,
  plants: List<PlantView>,
  crosses: List<HandCross>,
}

pub fn plot_view(seat: Seat) -> PlotView {
  garden = seat.circle.garden
  plants = garden.plants_in(seat.plot).map(plant => plant_view(plant))
  PlotView {
    season: garden.season,
    plot: seat.plot,
    net: garden.nets.has(seat.plot),
    may_borrow: garden.may_borrow(seat.plot),
    plants,
    crosses: garden.crosses_in(seat.plot),
  }
}

fn show(caller: SignedIn<Text>, request: Request, id: Str) -> PlotView {
  database.read(request, state => plot_view(state.seat(caller, id)))
}

data Sowing is Json { packet: Int, count: PlantCount }

fn sow_seed(caller: SignedIn<Text>, request: Request, id: Str, sowing: Sowing) -> Response {
  health.save_move(request, caller, (state, tx) => {
    seat = state.tend(tx, id, (garden, plot) => garden.sow(plot, sowing.packet, sowing.count))
    http.json_of(200, plot_view(seat))
  })
}

type PlantNumbers = List<Int> where it.size <= plot_room

data Pulling is Json { plants: PlantNumbers }

fn pull_plants(caller: SignedIn<Text>, request: Request, id: Str, pulling: Pulling) -> Response {
  health.save_move(request, caller, (state, tx) => {
    seat = state.tend(tx, id, (garden, plot) => garden.pull(plot, pulling.plants))
    http.json_of(200, plot_view(seat))
  })
}

data Flowering is Json { plants: PlantNumbers, net: Bool }

fn choose_flowering(
  caller: SignedIn<Text>,
  request: Request,
  id: Str,
  choice: Flowering,
) -> Response {
  health.save_move(request, caller, (state, tx) => {
    seat =
      state.tend(tx, id, (garden, plot) => garden.choose_flowering(plot, choice.plants, choice.net))
    http.json_of(200, plot_view(seat))
  })
}

data Crossing is Json { crosses: HandCrosses }

fn choose_crosses(caller: SignedIn<Text>, request: Request, id: Str, choice: Crossing) -> Response {
  health.save_move(request, caller, (state, tx) => {
    seat = state.tend(tx, id, (garden, plot) => garden.choose_crosses(plot, choice.crosses))
    http.json_of(200, plot_view(seat))
  })
}
