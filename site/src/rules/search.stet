// Searches for a short series of moves that gives a copy a machine. It works backward from a goal,
// such as "put this copy there". Whatever is in the way gets a goal of its own, which comes first.
// Nothing here is trusted, since plans.stet tries each answer on the real cluster.
import ./cluster { Cluster }
import ./model { Move, Resources, Zone }
import ./scheduler { bulk }

// The search gives up after this many steps, so that the page stays quick.
const max_effort = 25_000

// A copy, cut down to what the search needs. `rivals` are the pieces that it must stay apart from.
type Piece { name: Text, needs: Resources, host: Int?, rivals: List<Int> }
type Goal { piece: Int, host: Int }

type Search {
  pieces: List<Piece>,
  free: List<Resources>,
  residents: List<List<Int>>,
  zones: List<Zone>,
  open_hosts: List<Int>,
  goals: List<Goal> = [],
  moves: List<Move> = [],
  effort: Int = 0,
}

// The last move is the named copy's own, and at most `max_others` come before it.
pub fn find_moves(cluster: Cluster, name: Str, max_others: Int) -> List<Move>? {
  var search = Search(cluster)
  piece = try search.pieces.find_where(other => other.name == name)
  for spare_moves in 0..=max_others {
    if search.rehouse(piece, spare_moves) { return search.moves }
  }

  none
}

fn Search.new(cluster: Cluster) -> Search {
  // The least important and the smallest copies are the first that the search tries to move.
  replicas =
    cluster.replicas.values().sorted_by(one => (one.workload.priority.rank, bulk(one.needs())))
  positions = List.filled_by(replicas.size, i => i)
  Search {
    pieces: replicas.map(replica => {
      rivals = positions.filter(i => replica.must_avoid(replicas[i]))
      Piece { name: replica.name, needs: replica.needs(), host: replica.host, rivals }
    }),
    free: cluster.hosts().map(host => cluster.free(host)),
    residents: cluster.hosts().map(host => positions.filter(i => replicas[i].host == host)),
    zones: cluster.machines.map(machine => machine.zone),
    open_hosts: cluster.open_hosts(),
  }
}

// Tries each other machine for a piece. This and the next two functions return true once all the
// goals are met, and otherwise leave the pieces and the goals as they found them.
fn Search.rehouse(edit self, piece: Int, spare_moves: Int) -> Bool {
  for i in 0..@open_hosts.size {
    host = @open_hosts[i]
    if @pieces[piece].host == host { continue }
    @goals.push(Goal { piece, host })
    if @pursue(spare_moves) { return true }
    @goals.pop()
  }

  false
}

// Meets the latest goal if nothing is in its way, and otherwise tries moving each thing that is.
fn Search.pursue(edit self, spare_moves: Int) -> Bool {
  goal = copy (@goals.last() else return true)
  @effort += 1
  if @effort > max_effort { return false }
  if @has_room(goal) and @rival_near(goal) is none { return @meet(goal, spare_moves) }
  if spare_moves == 0 or spare_moves < @moves_owed() { return false }

  for blocker in @blockers(goal) {
    if @rehouse(blocker, spare_moves - 1) { return true }
  }

  false
}

fn Search.meet(edit self, goal: Goal, spare_moves: Int) -> Bool {
  from = @pieces[goal.piece].host
  @goals.pop()
  @moves.push(Move { name: @pieces[goal.piece].name, from, to: goal.host })
  @shift(goal.piece, goal.host)
  if @pursue(spare_moves) { return true }

  @shift(goal.piece, from)
  @moves.pop()
  @goals.push(goal)
  false
}

fn Search.shift(edit self, piece: Int, destination: Int?) {
  needs = @pieces[piece].needs
  if @pieces[piece].host is some(from) {
    @free[from] = @free[from].plus(needs)
    @residents[from].retain(other => other != piece)
  }

  if destination is some(to) {
    @free[to] = @free[to].minus(needs)
    @residents[to].push(piece)
  }

  @pieces[piece].host = destination
}

fn Search.has_room(self, goal: Goal) -> Bool { @pieces[goal.piece].needs.fits_in(@free[goal.host]) }

fn Search.rival_near(self, goal: Goal) -> Int? {
  @pieces[goal.piece].rivals.first_where(
    rival => @pieces[rival].host is some(host) and @zones[host] == @zones[goal.host]
  )
}

// The pieces whose leaving would help a goal, apart from those that already have somewhere to go.
fn Search.blockers(self, goal: Goal) -> List<Int> {
  var found = if @has_room(goal) { List<Int>() } else { @residents[goal.host].sorted() }
  if @rival_near(goal) is some(rival) and not found.has(rival) { found.push(rival) }
  found.filter(piece => not @has_goal(piece))
}

// The goals can't all be met unless at least this many more pieces are given goals of their own.
// Two goals on one machine may be helped by the same move, so only the first of them counts.
fn Search.moves_owed(self) -> Int {
  var owed = 0
  for depth, goal in @goals {
    if @goals.find_where(other => other.host == goal.host) == depth {
      owed += @departures_owed(goal)
    }
  }

  owed
}

// How many more pieces would have to leave a goal's machine, if each freed as much as any could.
fn Search.departures_owed(self, goal: Goal) -> Int {
  var shortage = @pieces[goal.piece].needs.minus(@free[goal.host])
  var most_cpu = 1, most_memory = 1
  for resident in @residents[goal.host] {
    needs = @pieces[resident].needs
    if @has_goal(resident) {
      shortage = shortage.minus(needs)
    } else {
      most_cpu = max(most_cpu, needs.cpu)
      most_memory = max(most_memory, needs.memory)
    }
  }

  max(0, max(shortage.cpu.ceil_div(most_cpu), shortage.memory.ceil_div(most_memory)))
}

fn Search.has_goal(self, piece: Int) -> Bool { @goals.any(pending => pending.piece == piece) }
