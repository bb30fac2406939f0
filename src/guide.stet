// A player who knows where everything is. It mends the Old Line, which stays dark to the end, and
// takes the nearest job first. It gives the hints, and it tries out each city before it's dealt.
import ./chain { Chain }
import ./night { Action, Night }
import ./roofs { Direction, Edge, NearRoof }
import ./walking

// Something to do, and where to do it.
pub data Stop { roof: NearRoof, action: Action }

// The stops that close one gap, in order.
pub type Job = List<Stop>

// Returns no stops if there's nothing left to do but wait.
pub fn next_job(night: Night) -> Job {
  if not night.has_said_goodnight() { return [Stop { roof: roofs.home, action: :say("") }] }
  chain = night.chain
  jobs = candle_jobs(chain) + plank_jobs(chain) + feud_jobs(chain)
  jobs.min_by(job => turns_walking(night, job)) else []
}

pub fn next_action(night: Night) -> Action {
  stop = next_job(night).first() else return :wait
  direction = walking.first_step(night.chain, night.you, stop.roof) else return stop.action
  :walk(direction)
}

fn turns_walking(night: Night, job: Job) -> Int {
  var turns = 0, at = night.you
  for stop in job {
    turns += walking.turns_between(night.chain, at, stop.roof)
    at = stop.roof
  }

  turns
}

fn candle_jobs(chain: Chain) -> List<Job> {
  needy = roofs.near().filter(roof => chain.city.is_on_line(roof) and chain.needs_candle(roof))
  uses = needy.map(roof => Stop { roof, action: :lend_candle })
  if chain.candles.has(:in_pocket) { return uses.map(stop => [stop]) }

  var sources = List<Stop>()
  for candle in chain.candles {
    match candle {
      :spare(roof) => sources.push(Stop { roof, action: :take_candle(none) })
      :lent(roof) if not chain.city.is_on_line(roof) =>
        sources.push(Stop { roof, action: :take_candle(none) })
      else => {}
    }
  }

  pairs(sources, uses)
}

fn plank_jobs(chain: Chain) -> List<Job> {
  open =
    chain.city.alleys.filter(edge => chain.city.is_along_line(edge) and chain.is_open_alley(edge))
  uses = open.flat_map(edge => at_either_end(edge, way => :lay_plank(way)))
  if chain.planks.has(:on_shoulder) { return uses.map(stop => [stop]) }

  var sources = List<Stop>()
  for plank in chain.planks {
    match plank {
      :spare(roof) => sources.push(Stop { roof, action: :take_plank(none, none) })
      :laid(edge) if not chain.city.is_along_line(edge) =>
        sources.append(at_either_end(edge, way => :take_plank(way, none)))
      else => {}
    }
  }

  pairs(sources, uses)
}

fn feud_jobs(chain: Chain) -> List<Job> {
  chain.feuds().filter(feud => chain.city.is_along_line(feud.edge)).flat_map(feud => {
    uses = at_either_end(feud.edge, _ => :settle(none, none))
    if chain.explained.has(feud.edge) { return uses.map(stop => [stop]) }
    pairs([Stop { roof: chain.city.roof_of(feud.witness), action: :talk }], uses)
  })
}

fn pairs(firsts: [Stop], seconds: [Stop]) -> List<Job> {
  firsts.flat_map(first => seconds.map(second => [first] + [second]))
}

// `action` is given the direction in which the edge lies.
fn at_either_end(edge: Edge, action: fn(Direction) -> Action) -> List<Stop> {
  var stops = List<Stop>()
  for roof in roofs.near().filter(roof => edge.touches(roof)) {
    for way in Direction.all {
      if roofs.step(roof, way) is some(next) and edge.touches(next) {
        stops.push(Stop { roof, action: action(way) })
      }
    }
  }

  stops
}
