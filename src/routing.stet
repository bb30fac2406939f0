// Which way the neighbors send a message.
import ./chain { Chain }
import ./roofs { Roof }

// Chooses who is called next, on the shortest open way to `target`. If no way is open, the message
// gets as near as it can, and is called back and forth there. Returns none if nobody can hear, or
// if there's no longer anyone at `target` to say it to.
pub fn next_roof(chain: Chain, at: Roof, target: Roof, came_from: Roof? = none) -> Roof? {
  claim if result is some(next) { chain.can_call(at, next) }
  claim (result is none) == is_hopeless(chain, at, target)

  if chain.is_lit(target) { return none }
  listeners = roofs.all().filter(roof => chain.can_call(at, roof))
  calls = calls_from(chain, nearest_reachable(chain, at, target))

  // Going back the way it came saves the message from one more neighbor's improvements.
  // Any other tie goes to the northwest.
  listeners.min_by(roof => (calls[roof] else roofs.roof_count, roof != came_from))
}

pub spec fn is_hopeless(chain: Chain, at: Roof, target: Roof) -> Bool {
  chain.is_lit(target) or every roof in 0..roofs.roof_count { not chain.can_call(at, roof) }
}

fn nearest_reachable(chain: Chain, from: Roof, target: Roof) -> Roof {
  calls = calls_from(chain, from)
  reachable = roofs.all().filter(roof => calls[roof] is not none and chain.is_listening(roof))
  reachable.min_by(roof => roofs.distance(roof, target)) else from
}

// For each roof, the fewest calls that reach it from `start`, or none if it's cut off.
fn calls_from(chain: Chain, start: Roof) -> List<Int?> {
  var calls: List<Int?> = List.filled(roofs.roof_count, none), queue = Deque<(Roof, Int)>()
  calls[start] = 0
  queue.push_back((start, 0))
  while queue.pop_front() is some((from, count)) {
    for to in roofs.all() {
      if calls[to] is none and chain.can_call(from, to) {
        calls[to] = count + 1
        queue.push_back((to, count + 1))
      }
    }
  }

  calls
}
