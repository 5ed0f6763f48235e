// Works out which stuck copies a quote covers, and the cheapest machines for them. It tries each
// way to split the copies into groups, and gives each group the cheapest machine that holds it.
// Nothing here is trusted, since quotes.stet tries each answer on the real cluster.
import ./cluster { Cluster }
import ./model { MachineSize, Move, Order, Quote, Replica, Resources, Zone }
import ./scheduler { bulk }

pub const max_machines = 3
pub const max_covered = 12

// A zone for each machine that the quote could have.
type Zoning = List<Zone>

// This has a bit for each of `Zonings.all`. As a list, it made the search seven times as slow.
type ZoningSet = Int

// `sets[machine][zone]` has the zonings that put that machine in that zone.
type Zonings { all: List<Zoning>, sets: List<List<ZoningSet>> }

// `rivals` has the name and the zone of each running copy that this one must stay apart from.
type Piece { replica: Replica, needs: Resources, rivals: List<(Text, Zone)> }

// The zones of a piece's rivals that stay put, and its rivals among the pieces packed before it.
type Ties { zones: List<Zone>, pieces: List<Int> }

type Packing {
  // The largest come first, since they have the fewest places to go.
  pieces: List<Piece>,
  ties: List<Ties>,
  // The pieces' names, in queue order.
  queue: List<Text>,
  zonings: Zonings,
  first_host: Int,
  wants_cheapest: Bool,
  // What each group needs, and the group of each piece that has been packed.
  loads: List<Resources> = [],
  groups: List<Int> = [],
  best: Quote? = none,
}

// All that decides whether a copy can be covered. Only one that stays apart has a `family`, which
// is its workload's name and its own machine.
type Kind { needs: Resources, family: (Text, Int?)? }

fn Kind.new(replica: Replica) -> Kind {
  family = (replica.workload.name, replica.host)
  Kind { needs: replica.needs(), family: if replica.workload.stays_apart { family } else { none } }
}

// `stuck` is in queue order. Returns none if no copy can be covered.
pub fn find_quote(cluster: Cluster, stuck: [Replica]) -> Quote? {
  zonings = Zonings(cluster)
  var covered = List<Piece>()

  // A long queue has many copies that are alike, and only one of them has to be refused.
  var refused = Set<Kind>()
  for replica in stuck {
    if covered.size == max_covered { break }
    if refused.has(Kind(replica)) { continue }

    covered.push(Piece(cluster, replica))
    if pack(cluster, covered, zonings, wants_cheapest: false) is none {
      covered.pop()
      refused.add(Kind(replica))
    } else {
      refused.clear()
    }
  }

  if covered.is_empty() { none } else { pack(cluster, covered, zonings) }
}

// Every way to place as many machines as a quote may have. Those come first in which each machine
// in turn goes to the zone that has the fewest.
fn Zonings.new(cluster: Cluster) -> Zonings {
  vacancies = Zone.all.map(zone => cluster.vacancies(zone))
  var zonings: List<Zoning> = [[]]
  for _ in 0..min(max_machines, vacancies.sum()) {
    var longer = List<Zoning>()
    for zoning in zonings {
      left = Zone.all.map(zone => vacancies[Int(zone)] - zoning.count(taken => taken == zone))
      for zone in Zone.all.sorted_by(one => -left[Int(one)]) {
        if left[Int(zone)] > 0 { longer.push(zoning + [zone]) }
      }
    }

    zonings = longer
  }

  var sets = List.filled(max_machines, List.filled(Zone.all.size, 0))
  for bit, zoning in zonings {
    for machine, zone in zoning { sets[machine][Int(zone)] |= 1 << bit }
  }

  Zonings { all: zonings, sets }
}

fn Zonings.putting(self, machine: Int, zone: Zone) -> ZoningSet { @sets[machine][Int(zone)] }

fn Piece.new(cluster: Cluster, replica: Replica) -> Piece {
  rivals = cluster.replicas.filter_map((name, other) => if replica.must_avoid(other) {
    (name, try cluster.zone_of(other))
  } else {
    none
  })

  Piece { replica, needs: replica.needs(), rivals }
}

fn pack(
  cluster: Cluster,
  covered: [Piece],
  zonings: Zonings,
  wants_cheapest: Bool = true,
) -> Quote? {
  pieces = covered.sorted_by(piece => -bulk(piece.needs))
  queue = covered.map(piece => piece.replica.name)
  ties = List.filled_by(pieces.size, i => Ties {
    zones: pieces[i].rivals.filter(rival => not queue.has(rival.0)).map(rival => rival.1),
    pieces: List.filled_by(i, j => j).filter(j => pieces[i].replica.must_avoid(pieces[j].replica)),
  })

  var packing = Packing {
    pieces,
    ties,
    queue,
    zonings,
    first_host: cluster.machines.size,
    wants_cheapest,
  }

  packing.pack_rest((1 << zonings.all.size) - 1)
  packing.best
}

// Tries the next piece in each group, and then in a new one. `open` suits the pieces so far.
fn Packing.pack_rest(edit self, open: ZoningSet) {
  if open == 0 or not @could_do_better() { return }
  if @groups.size == @pieces.size { return @finish(open) }

  for group in 0..@loads.size { @pack_into(group, open) }
  if @loads.size < @zonings.all[0].size {
    @loads.push(Resources {})
    @pack_into(@loads.size - 1, open)
    @loads.pop()
  }
}

fn Packing.pack_into(edit self, group: Int, open: ZoningSet) {
  piece = @groups.size
  load = @loads[group].plus(@pieces[piece].needs)
  if not load.fits_in(MachineSize.large.capacity()) { return }

  earlier_load = replace(edit @loads[group], load)
  @groups.push(group)
  @pack_rest(open & ~@clashes(piece))
  @groups.pop()
  @loads[group] = earlier_load
}

// Packing more pieces never makes the machines cheaper or fewer.
fn Packing.could_do_better(self) -> Bool {
  best = @best else return true
  @wants_cheapest
    and (@loads.sum(load => size_for(load).price), @loads.size) < (best.price(), best.orders.size)
}

fn size_for(load: Resources) -> MachineSize {
  MachineSize.all.first_where(size => load.fits_in(size.capacity()))
    else panic("the group is too large")
}

// The zonings in which a piece would share a zone with a sibling.
fn Packing.clashes(self, piece: Int) -> ZoningSet {
  group = @groups[piece]
  var found = 0
  for zone in @ties[piece].zones { found |= @zonings.putting(group, zone) }
  for other in @ties[piece].pieces {
    for zone in Zone.all {
      found |= @zonings.putting(group, zone) & @zonings.putting(@groups[other], zone)
    }
  }

  found
}

fn Packing.finish(edit self, open: ZoningSet) {
  for bit, zoning in @zonings.all {
    if (open & (1 << bit)) == 0 { continue }
    moves = @moves_for(zoning) else continue
    orders = List.filled_by(@loads.size, i => Order { size: size_for(@loads[i]), zone: zoning[i] })
    @best = Quote { orders, moves }
    return
  }
}

// A copy can only enter a zone once its sibling has left, so this is none if two would have to
// swap.
fn Packing.moves_for(self, zoning: Zoning) -> List<Move>? {
  var to_move = copy @queue, moves = List<Move>()
  while not to_move.is_empty() {
    next = try to_move.find_where(name => {
      piece = @position_of(name)
      @pieces[piece].rivals.all(
        ((rival, zone)) => zone != zoning[@groups[piece]] or not to_move.has(rival)
      )
    })

    name = to_move.remove(next)
    mover = @position_of(name)
    moves.push(Move { name, from: @pieces[mover].replica.host, to: @first_host + @groups[mover] })
  }

  moves
}

fn Packing.position_of(self, name: Str) -> Int {
  @pieces.find_where(piece => piece.replica.name == name) else panic("it isn't covered")
}
