// Which way the neighbors send a message.
import ./chain { Chain }
import ./roofs { Roof }

// Chooses who is called next, on the shortest open way to `target`.
pub fn next_roof(chain: Chain, at: Roof, target: Roof) -> Roof? {
  calls = calls_from(chain, target)
  listeners = roofs.all().filter(roof => chain.can_call(at, roof))
  listeners.min_by(roof => calls[roof] else roofs.roof_count)
}

// For each roof, the fewest calls that reach it from `start`, or none if it's cut off.
fn calls_from(chain: Chain, start: Roof) -> List<Int?> {
  var calls: List<Int?> = List.filled(roofs.roof_count, none), queue = Deque<(Roof, Int)>()
  calls[start] = 0
  queue.push_back((start, 0))
  while queue.pop_front() is some((from, count)) {
    for to in roofs.all() {
      if calls[to] is none and chain.can_call(from, to) {
        calls[to] = count + 1
        queue.push_back((to, count + 1))
      }
    }
  }

  calls
}
