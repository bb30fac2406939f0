// Looks for a way to have Milo both asleep and comforted, by playing the night ahead. It does as
// the guide does, but may break off once for an errand: to get promises, to call again, or both.
//
// What's left of such a plan is always another, so a player who asks again after any command is
// never left without one. Keep that true of any new kind of plan.
import ./cast { Neighbor }
import ./family
import ./guide { Stop }
import ./night { Action, Night }
import ./roofs { NearRoof }
import ./voices
import ./walking
import ./worries { Worry }

// One command. Like GO, `go` walks all the way.
pub type Step = go(NearRoof) | do(Action)

// Returns the first plan that it finds, which is empty if he's comforted already.
pub fn plan(night: Night) -> List<Step>? {
  choices = errands(night.chain.city.worry, night)
  var so_far = Rehearsal { night }
  while not so_far.is_over() {
    for errand in choices {
      if with_errand(so_far, errand) is some(steps) { return steps }
    }

    so_far.mend() catch _ { panic("the guide's moves are never refused") }
  }

  if so_far.night.is_comforted() { so_far.steps } else { none }
}

pub fn follow(edit night: Night, step: Step) {
  claim night.chain.city == old night.chain.city

  match step {
    :do(action) => night.act(action)
    :go(roof) => while walking.first_step(night.chain, night.you, roof) is some(direction) {
      night.act(:walk(direction))
    }
  }
}

// The shortest come first, starting with no errand at all. No word has more than two enemies.
fn errands(worry: Worry, night: Night) -> List<List<Stop>> {
  visits = enemies_of(worry)
    .map(neighbor => Stop { roof: night.chain.city.roof_of(neighbor), action: :keep(worry.word) })

  var rounds: List<List<Stop>> = [[]]
  for visit in visits { rounds.push([visit]) }
  if visits.size > 1 { rounds.append([visits, visits.reversed()]) }
  rounds.flat_map(round => [round, round + [Stop { roof: roofs.home, action: :say("") }]])
}

// The neighbors who would take the worry's word out of a plain goodnight.
fn enemies_of(worry: Worry) -> List<Neighbor> {
  said = family.goodnight("", worry)
  Neighbor.all.filter(neighbor => not worry.is_in(voices.retell(neighbor, said, 0)))
}

fn with_errand(so_far: Rehearsal, errand: [Stop]) -> List<Step>? {
  var attempt = copy so_far
  attempt.run(errand) catch _ { return none }
  if attempt.night.is_comforted() { attempt.steps } else { none }
}

// A night that's being played ahead, and the commands that have been tried on it.
type Rehearsal { night: Night, steps: List<Step> = [] }

fn Rehearsal.is_over(self) -> Bool { @night.is_comforted() or @night.chain.is_lit(roofs.home) }

fn Rehearsal.play(edit self, step: Step) {
  follow(edit @night, step)
  @steps.push(step)
}

// Gives the guide's next command.
fn Rehearsal.mend(edit self) {
  stop = guide.next_job(@night).first() else return @play(:do(:wait))
  @play(if stop.roof == @night.you { :do(stop.action) } else { :go(stop.roof) })
}

// Does the errand, and then follows the guide for as long as there's hope.
fn Rehearsal.run(edit self, errand: [Stop]) {
  for stop in errand {
    if stop.roof != @night.you { @play(:go(stop.roof)) }
    if @night.chain.city.resident(stop.roof) is some(neighbor)
        and not @night.promises.owned_up.has(neighbor) {
      @play(:do(:ask))
    }

    @play(:do(stop.action))
  }

  while not @is_over() and is_on_its_way(@night) { @mend() }
}

// The worry, or her answer to it, is in the air or about to be.
fn is_on_its_way(night: Night) -> Bool {
  worry = night.chain.city.worry
  night.air.waiting.any(
    call => call.is_comforting or (call.errand is :goodnight and worry.is_in(call.wording))
  )
    or night.air.messages.any(
      sent => sent.state is :flying
        and (sent.call.is_comforting
          or (sent.call.errand is :goodnight and worry.is_in(sent.wording())))
    )
}

expect enemies_of(:lump) == [:pruitt, :moss] and enemies_of(:tooth) == []
expect Worry.all.all(worry => worry is :tooth or 1 <= enemies_of(worry).size <= 2)
