// The routes for the varieties, and for a circle's shelf of seed packets.
import json { Json }
import server/http { Anyone, Request, Response, SignedIn }
import server/verbs { Verbs }
import ./circle { Circle }
import ./genes { Trait }
import ./health
import ./score { Carriers }
import ./seeds { Packet, Parents }
import ./state { database }
import ./varieties { Variety }

pub fn add_routes(edit router: http.Router<Text>) {
  router.read("GET /varieties", list_varieties)
  router.read("GET /circles/:id/packets", list_packets)
  router.write("PUT /circles/:id/packets/:packet", hold_back_or_offer)
}

data HeirloomView is Json { name: Trait, percent: Int }

data VarietyView is Json {
  variety: Variety,
  title: Text,
  hallmarks: [Trait; 3],
  heirlooms: List<HeirloomView>,
}

data VarietyList is Json { varieties: List<VarietyView> }

fn list_varieties(_: Anyone) -> VarietyList {
  VarietyList {
    varieties: Variety.all.map(variety => VarietyView {
      variety,
      title: variety.title,
      hallmarks: variety.hallmarks(),
      heirlooms: variety.heirlooms()
        .map(each => HeirloomView { name: each.kind, percent: each.percent }),
    }),
  }
}

// Nobody can see a seed's genes, or how long it will keep.
pub data PacketView {
  packet: Int,
  variety: Variety,
  harvested_in: Int,
  plot: Int?,
  keeper: Text?,
  held_back: Bool,
  seeds: Int,
  to_lend: Int,
  parents: Parents?,
  heirlooms: List<Carriers>?,
}

PacketView is Json { writes_null = true }

fn packet_view(circle: Circle, packet: Packet) -> PacketView {
  PacketView {
    packet: packet.number,
    variety: packet.variety,
    harvested_in: packet.harvested_in,
    plot: packet.keeper,
    keeper: circle.members.first_where(member => packet.keeper == member.plot)?.name,
    held_back: packet.is_held_back,
    seeds: packet.seeds.size,
    to_lend: packet.to_lend(circle.garden.season),
    parents: packet.parents,
    heirlooms: circle.garden.heirlooms_of(packet),
  }
}

pub data PacketList is Json { packets: List<PacketView> }

pub fn shelf_view(circle: Circle) -> PacketList {
  spec packets = circle.garden.packets
  claim result.packets.size == packets.size
  claim every at, shown in result.packets {
    shown.packet == packets[at].number
      and shown.heirlooms == circle.garden.heirlooms_of(packets[at])
      and (shown.heirlooms is none) == (packets[at].parents is none)
  }

  // A gardener who passes over a packet for its 0 never misses a carrier.
  claim every at, shown in result.packets {
    if shown.heirlooms is some(counts) {
      every counted in counts {
        if counted.carriers == 0 {
          every seed in packets[at].seeds { not seed.genome.carries(counted.name) }
        }
      }
    }
  }

  PacketList { packets: circle.garden.packets.map(packet => packet_view(circle, packet)) }
}

fn list_packets(caller: SignedIn<Text>, request: Request, id: Str) -> PacketList {
  database.read(request, state => shelf_view(state.seat(caller, id).circle))
}

data Holding is Json { held_back: Bool }

fn hold_back_or_offer(
  caller: SignedIn<Text>,
  request: Request,
  id: Str,
  packet: Int,
  holding: Holding,
) -> Response {
  health.save_move(request, caller, (state, tx) => {
    _ = state.tend(tx, id, (garden, plot) => garden.hold_back(plot, packet, holding.held_back))
    http.empty(204)
  })
}
