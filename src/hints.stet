// Puts the guide's next job, or the planner's next step, into words.
import ./guide { Stop }
import ./night { Action, Night }
import ./page { Page }
import ./planner { Step }
import ./roofs { Direction, NearRoof }

pub fn next(edit page: Page, night: Night) {
  if night.is_asleep() {
    return page.say("He's asleep. You could see other people's messages through, or QUIT.")
  }

  if night.chain.is_lit(roofs.home) {
    return page.say("The roofs are empty. You can still ASK the neighbors what they did, or QUIT.")
  }

  job = guide.next_job(night)
  if job.is_empty() {
    return advise(edit page, "The Old Line is whole, from Milo to the river. Let them call", [
      typed(:wait),
    ])
  }

  reason = if night.has_said_goodnight() {
    "Mend the Old Line, which stays dark the longest"
  } else {
    "Milo hasn't called yet"
  }

  steps = List.filled_by(
    job.size,
    at => directions(night, if at == 0 { night.you } else { job[at - 1].roof }, job[at]),
  )
  advise(edit page, reason, steps)
}

// Gives the plan as far as the first action that takes a turn.
pub fn about_worry(edit page: Page, night: Night) {
  if night.is_comforted() {
    return page.say(
      "He's asleep, and comforted. You could see other people's messages through, or QUIT."
    )
  }

  plan =
    planner.plan(night) else return page.say("You can see no way to have him comforted tonight.")
  var commands = List<Text>()
  for step in plan {
    commands.push(typed_step(night, step))
    if step is :do(action) and action is not :talk | :ask {
      return advise(edit page, purpose(action), commands)
    }
  }

  // Her answer will be home before the walk is over.
  advise(edit page, purpose(:wait), commands)
}

// The commands are never wrapped, since a line break would change what they do when they're pasted.
fn advise(edit page: Page, reason: Str, commands: [Text]) {
  page.say("{reason}:")
  page.verbatim("{commands.join(", ")}.")
}

fn purpose(action: Action) -> Text {
  match action {
    :keep(word) => "Get a promise to leave \"{word}\" alone"
    :say(_) => "Have Milo call, with his worry"
    :wait => "Give the calls time"
    else => "Mend the Old Line, which stays dark the longest"
  }
}

fn typed_step(night: Night, step: Step) -> Text {
  match step {
    :go(roof) => going_to(night, roof)
    :do(action) => typed(action)
  }
}

fn going_to(night: Night, roof: NearRoof) -> Text {
  place = night.chain.city.resident(roof)?.name else "home"
  "GO {place.upper_ascii()}"
}

fn directions(night: Night, from: NearRoof, stop: Stop) -> Text {
  if stop.roof == from {
    typed(stop.action)
  } else {
    "{going_to(night, stop.roof)}, {typed(stop.action)}"
  }
}

// What the player would type for this action.
fn typed(action: Action) -> Text {
  match action {
    :walk(direction) => direction.name.upper_ascii()
    :wait => "WAIT"
    :say(_) => "SAY"
    :take_candle(_) => "TAKE CANDLE"
    :lend_candle => "LEND CANDLE"
    :take_plank(direction, _) => "TAKE PLANK{side(direction)}"
    :lay_plank(direction) => "LAY PLANK{side(direction)}"
    :settle(_, _) => "SETTLE"
    :keep(word) => "KEEP {word.upper_ascii()}"
    :talk => "TALK"
    :ask => "ASK"
  }
}

fn side(direction: Direction?) -> Text {
  if direction is some(way) { " {way.name.upper_ascii()}" } else { "" }
}
