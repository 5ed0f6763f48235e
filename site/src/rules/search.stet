// Searches for a short series of moves that gives a copy a machine. It works backward from a goal,
// such as "put this copy there". Whatever is in the way gets a goal of its own, which comes first.
// Nothing here is trusted, since plans.stet tries each answer on the real cluster.
import ./cluster { Cluster }
import ./model { Move, Resources, Zone }
import ./scheduler { bulk }

// The search gives up after this many steps, so that the page stays quick.
const max_effort = 60_000

// A copy, cut down to what the search needs. `rivals` are the pieces that it must stay apart from.
type Piece { name: Text, needs: Resources, host: Int?, rivals: List<Int> }
type Goal { piece: Int, host: Int }

type Search {
  pieces: List<Piece>,
  free: List<Resources>,
  zones: List<Zone>,
  open_hosts: List<Int>,
  goals: List<Goal> = [],
  moves: List<Move> = [],
  effort: Int = 0,
}

// The last move is the named copy's own, and at most `max_others` come before it.
pub fn find_moves(cluster: Cluster, name: Str, max_others: Int) -> List<Move>? {
  var search = Search(cluster)
  piece = try search.pieces.find_where(other => other.name == name)
  for spare_moves in 0..=max_others {
    if search.rehouse(piece, spare_moves) { return search.moves }
  }

  none
}

fn Search.new(cluster: Cluster) -> Search {
  // The least important and the smallest copies are the first that the search tries to move.
  replicas =
    cluster.replicas.values().sorted_by(one => (one.workload.priority.rank, bulk(one.needs())))
  positions = List.filled_by(replicas.size, i => i)
  Search {
    pieces: replicas.map(replica => {
      rivals = positions.filter(i => replica.must_avoid(replicas[i]))
      Piece { name: replica.name, needs: replica.needs(), host: replica.host, rivals }
    }),
    free: cluster.hosts().map(host => cluster.free(host)),
    zones: cluster.machines.map(machine => machine.zone),
    open_hosts: cluster.open_hosts(),
  }
}

// Tries each other machine for a piece. This and the next two functions return true once all the
// goals are met, and otherwise leave the pieces and the goals as they found them.
fn Search.rehouse(edit self, piece: Int, spare_moves: Int) -> Bool {
  for i in 0..@open_hosts.size {
    host = @open_hosts[i]
    if @pieces[piece].host == host { continue }
    @goals.push(Goal { piece, host })
    if @pursue(spare_moves) { return true }
    @goals.pop()
  }

  false
}

// Meets the latest goal if nothing is in its way, and otherwise tries moving each thing that is.
fn Search.pursue(edit self, spare_moves: Int) -> Bool {
  goal = copy (@goals.last() else return true)
  @effort += 1
  if @effort > max_effort { return false }
  if @has_room(goal) and @rival_near(goal) is none { return @meet(goal, spare_moves) }
  if spare_moves == 0 { return false }

  for blocker in @blockers(goal, spare_moves) {
    if @rehouse(blocker, spare_moves - 1) { return true }
  }

  false
}

fn Search.meet(edit self, goal: Goal, spare_moves: Int) -> Bool {
  from = @pieces[goal.piece].host
  @goals.pop()
  @moves.push(Move { name: @pieces[goal.piece].name, from, to: goal.host })
  @shift(goal.piece, goal.host)
  if @pursue(spare_moves) { return true }

  @shift(goal.piece, from)
  @moves.pop()
  @goals.push(goal)
  false
}

fn Search.shift(edit self, piece: Int, destination: Int?) {
  needs = @pieces[piece].needs
  if @pieces[piece].host is some(from) { @free[from] = @free[from].plus(needs) }
  if destination is some(to) { @free[to] = @free[to].minus(needs) }
  @pieces[piece].host = destination
}

fn Search.has_room(self, goal: Goal) -> Bool { @pieces[goal.piece].needs.fits_in(@free[goal.host]) }

fn Search.rival_near(self, goal: Goal) -> Int? {
  @pieces[goal.piece].rivals.first_where(
    rival => @pieces[rival].host is some(host) and @zones[host] == @zones[goal.host]
  )
}

// The pieces whose leaving would help a goal, apart from those that already have somewhere to go.
fn Search.blockers(self, goal: Goal, spare_moves: Int) -> List<Int> {
  var found = List<Int>()
  if not @has_room(goal) {
    for i, piece in @pieces {
      if piece.host == goal.host { found.push(i) }
    }

    if not @could_clear(goal, found, spare_moves) { return [] }
  }

  if @rival_near(goal) is some(rival) and not found.has(rival) { found.push(rival) }
  found.filter(piece => not @goals.any(pending => pending.piece == piece))
}

// Whether there would be room if every spare move freed as much as any move could.
fn Search.could_clear(self, goal: Goal, residents: [Int], spare_moves: Int) -> Bool {
  most_freed = Resources {
    cpu: spare_moves * (residents.map(i => @pieces[i].needs.cpu).max() else 0),
    memory: spare_moves * (residents.map(i => @pieces[i].needs.memory).max() else 0),
  }

  @pieces[goal.piece].needs.fits_in(@free[goal.host].plus(most_freed))
}
