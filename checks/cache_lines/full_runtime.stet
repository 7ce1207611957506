// A program that waits gets Stet's full runtime, which has another allocator.
import tasks
import ./probe

fn main() {
  _ = tasks.sleep(1ms)
  probe.ask_every_sketch()
}
