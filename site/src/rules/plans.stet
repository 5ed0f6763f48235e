// Plans, which make room for a copy by moving others, and evict nobody.
import ./cluster { Cluster }
import ./model { Move, Replica }
import ./search

// How many moves may come before the stuck copy's own.
pub const max_moves = 4

// The cluster as it would be after these moves, or none if one of them can't be made. They're made
// one at a time, so each copy has room on its new machine before it leaves its old one.
pub fn rehearse(cluster: Cluster, moves: [Move]) -> Cluster? {
  claim if result is some(after) { stops_nothing(cluster, after) }
  claim if result is some(after) { shows_moves(cluster, moves, after) }
  claim if result is some(after) { is_rearranged(cluster, after) }

  // A copy that isn't named is untouched, and one that's only moved once is where that put it.
  claim if result is some(after) {
    every name, was in cluster.replicas {
      after.replicas.get(name) == was or any move in moves { move.name == name }
    }
  }

  claim if result is some(after) and moves_each_once(moves) {
    every move in moves { after.replicas.get(move.name)?.host == move.to }
  }

  // Each move is from where its copy is by then, to a machine that isn't being emptied.
  claim if result is not none {
    every i, move in moves {
      cluster.replicas.get(move.name) is some(was)
        and move.from == host_after(was, moves[..i])
        and not cluster.draining.has(move.to)
    }
  }

  last = moves.last() else return copy cluster
  var trial = try rehearse(cluster, moves[..moves.size - 1])
  replica = try trial.replicas.get(last.name)
  if replica.host != last.from or cluster.machines.get(last.to) is none { return none }
  trial.place(last.name, last.to) catch _ { return none }
  trial
}

pub spec fn moves_each_once(moves: [Move]) -> Bool {
  every later in 0..moves.size {
    every earlier in 0..later { moves[earlier].name != moves[later].name }
  }
}

pub spec fn stops_nothing(before: Cluster, after: Cluster) -> Bool {
  every name, was in before.replicas {
    was.host is none or after.replicas.get(name)?.host is not none
  }
}

// Whether nothing differs, except that some copies are now on other machines, which are open.
pub spec fn is_rearranged(before: Cluster, after: Cluster) -> Bool {
  identical(after.machines, before.machines)
    and identical(after.failed_zones, before.failed_zones)
    and identical(after.draining, before.draining)
    and identical(after.retiring, before.retiring)
    and after.replicas.keys() == before.replicas.keys()
    and every name, was in before.replicas {
      after.replicas.get(name) is some(now)
        and now.workload == was.workload
        and now.leaked == was.leaked
        and (now.host == was.host or is_settled(before, now))
    }
}

// Whether a copy is on a machine that's taking work.
pub spec fn is_settled(cluster: Cluster, replica: Replica) -> Bool {
  replica.host is some(host) and takes_work(cluster, host)
}

pub spec fn takes_work(cluster: Cluster, host: Int) -> Bool {
  0 <= host < cluster.machines.size
    and not cluster.failed_zones.has(cluster.machines[host].zone)
    and not cluster.draining.has(host)
}

// Whether each copy is where its last move put it.
spec fn shows_moves(before: Cluster, moves: [Move], after: Cluster) -> Bool {
  every name, was in before.replicas { after.replicas.get(name)?.host == host_after(was, moves) }
}

spec fn host_after(replica: Replica, moves: [Move]) -> Int? {
  move = moves.last() else return replica.host
  if move.name == replica.name { move.to } else { host_after(replica, moves[..moves.size - 1]) }
}

// Every step of a series can be previewed, so the Cluster's rules hold midway too.
pub proof fn has_previews(cluster: Cluster, moves: [Move], steps: Size) {
  require steps <= moves.size
  claim if rehearse(cluster, moves) is not none { rehearse(cluster, moves[..steps]) is not none }

  if steps < moves.size { has_previews(cluster, moves[..moves.size - 1], steps) }
}

// The search isn't trusted, so the claims here hold because its answer is checked on every call.
pub fn propose(cluster: Cluster, name: Str) -> List<Move>? {
  // At most four moves come before the copy's own.
  claim if result is some(moves) { moves.size <= 5 and moves.last()?.name == name }

  // They can all be made, and they leave the copy running on a machine that's open.
  claim if result is some(moves) {
    rehearse(cluster, moves) is some(after)
      and after.replicas.get(name)?.host is some(host)
      and not after.draining.has(host)
  }

  moves = try search.find_moves(cluster, name, max_moves)
  if moves.size > max_moves + 1 { panic("the search proposed too many moves") }
  if moves.last()?.name != name { panic("the search left the copy stuck") }
  if rehearse(cluster, moves) is none { panic("the search proposed a move that can't be made") }
  moves
}
