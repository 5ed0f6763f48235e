// What the page knows. The views read it, and change it only through the functions here.
import ./rules/stories

pub var simulation = stories.third_idle()

pub live cluster = @simulation.cluster
