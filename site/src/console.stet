// What the page knows. The views read it, and change it only through the functions here.
import ./rules/model { Replica }
import ./rules/scheduler
import ./rules/stories

pub var simulation = stories.third_idle()

// The name of the copy that the person has picked out.
var selected_name: Text? = none

pub live cluster = @simulation.cluster
pub live queue = scheduler.queue(@cluster)
pub live stuck = @queue.filter(replica => scheduler.choose(@cluster, replica) is none)

pub live selected: Replica? = if @selected_name is some(name) {
  @cluster.replicas.get(name)
} else {
  none
}

// The copy that the page explains. Unless one was picked, it's the one most in need of a machine.
pub live subject: Replica? = @selected else @stuck.first() else @queue.first()

pub fn select(name: Str) { @selected_name = name }

pub fn deselect() { @selected_name = none }
