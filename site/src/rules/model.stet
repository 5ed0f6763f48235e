// The things that a cluster is made of. Processor is counted in cores, and memory in GiB.

pub type Amount = Int where it >= 1

pub data Resources { cpu: Int = 0, memory: Int = 0 }

pub fn Resources.plus(self, other: Resources) -> Resources {
  Resources { cpu: @cpu + other.cpu, memory: @memory + other.memory }
}

pub fn Resources.minus(self, other: Resources) -> Resources {
  Resources { cpu: @cpu - other.cpu, memory: @memory - other.memory }
}

pub fn Resources.fits_in(self, room: Resources) -> Bool {
  @cpu <= room.cpu and @memory <= room.memory
}

pub table Zone | label: Str {
  a            | "Zone A"
  b            | "Zone B"
  c            | "Zone C"
}

pub table Priority | label: Str | rank: Int {
  batch            | "Batch"    | 1
  standard         | "Standard" | 2
  urgent           | "Urgent"   | 3
}

claim Priority.batch.rank < Priority.standard.rank < Priority.urgent.rank

// The machines that can be bought, from the cheapest up. A price is in dollars a month.
pub table MachineSize | label: Str | cpu: Amount | memory: Amount | price: Int {
  small               | "Small"    | 4           | 16             | 120
  high_memory         | "Memory"   | 8           | 48             | 280
  compute             | "Compute"  | 12          | 32             | 320
  large               | "Large"    | 12          | 48             | 360
}

pub fn MachineSize.capacity(self) -> Resources { Resources { cpu: @cpu, memory: @memory } }

// A machine to be added.
pub data Order { size: MachineSize, zone: Zone }

pub data Machine { name: Text, zone: Zone, cpu: Amount, memory: Amount, price: Int }

pub fn Machine.capacity(self) -> Resources { Resources { cpu: @cpu, memory: @memory } }

// `cpu` and `memory` are what each copy needs.
pub data Workload {
  name: Text,
  cpu: Amount,
  memory: Amount,
  priority: Priority = :standard,
  stays_apart: Bool = false,
}

pub fn Workload.needs(self) -> Resources { Resources { cpu: @cpu, memory: @memory } }

pub fn Workload.agrees_with(self, other: Workload) -> Bool { @name != other.name or self == other }

// One copy of a workload. `host` is the position of its machine, and is none while it waits.
// `leaked` is the memory that it has reserved beyond what its workload asked for.
pub data Replica { key name: Text, workload: Workload, host: Int? = none, leaked: Size = 0 }

pub fn Replica.needs(self) -> Resources {
  Resources { cpu: @workload.cpu, memory: @workload.memory + @leaked }
}

pub fn Replica.is_running(self) -> Bool { @host is not none }

pub fn Replica.stopped(self) -> Replica {
  // The Cluster's claims say what a stopped copy is by calling this, so it has a claim of its own.
  claim result.host is none and result.leaked == 0
  claim result.name == @name and result.workload == @workload

  Replica { ..self, host: none, leaked: 0 }
}

pub fn Replica.outranks(self, other: Replica) -> Bool {
  // Several claims call this, so it has a claim of its own, which doesn't go by the ranks.
  claim result
    == ((@workload.priority, other.workload.priority) is (:urgent, :standard)
      | (:urgent, :batch)
      | (:standard, :batch))

  @workload.priority.rank > other.workload.priority.rank
}

pub fn Replica.is_sibling_of(self, other: Replica) -> Bool {
  @name != other.name and @workload.name == other.workload.name
}

pub fn Replica.must_avoid(self, other: Replica) -> Bool {
  // A copy is never kept out of a zone by itself, by another workload, or if neither is marked.
  claim if @name == other.name or @workload.name != other.workload.name { not result }
  claim if not @workload.stays_apart and not other.workload.stays_apart { not result }

  (@workload.stays_apart or other.workload.stays_apart) and @is_sibling_of(other)
}

// A workload as it is, and what each of its copies is to need instead.
pub data Resizing { workload: Workload, cpu: Amount, memory: Amount }

pub fn Resizing.needs(self) -> Resources { Resources { cpu: @cpu, memory: @memory } }

pub fn Replica.resized(self, resizing: Resizing) -> Replica {
  // The claims on resizing say what becomes of a copy by calling this, so it has its own.
  claim result.name == @name and result.host == @host and result.leaked == @leaked
  claim result.workload
    == if @workload.name == resizing.workload.name {
      Workload { ..@workload, cpu: resizing.cpu, memory: resizing.memory }
    } else {
      @workload
    }

  if @workload.name != resizing.workload.name { return copy self }
  Replica { ..self, workload: Workload { ..@workload, cpu: resizing.cpu, memory: resizing.memory } }
}

// `from` is none for a copy that was waiting.
pub data Move { name: Text, from: Int?, to: Int }

// Machines to add, and the moves that put stuck copies on them. The moves name each machine by the
// position that it will have once they've been added, in this order.
pub data Quote { orders: List<Order>, moves: List<Move> }

pub fn Quote.price(self) -> Int { @orders.sum(order => order.size.price) }
