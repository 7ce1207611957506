// A program with no tasks or waits gets Stet's small runtime.
import ./probe

fn main() { probe.ask_every_sketch() }
