// Puts the guide's next job into words.
import ./guide { Stop }
import ./night { Action, Night }
import ./roofs { Direction, NearRoof }

pub fn next(night: Night) -> Text {
  if night.is_asleep() {
    return "He's asleep. You could see other people's messages through, or QUIT."
  }

  if night.chain.is_lit(roofs.home) {
    return "The roofs are empty. You can still ASK the neighbors what they did, or QUIT."
  }

  job = guide.next_job(night)
  if job.is_empty() {
    return "The Old Line is whole, from Milo to the river. WAIT, and let them call."
  }

  reason = if night.has_said_goodnight() {
    "Mend the Old Line, which stays dark the longest"
  } else {
    "Milo hasn't called yet"
  }

  steps = List.filled_by(
    job.size,
    at => directions(night, if at == 0 { night.you } else { job[at - 1].roof }, job[at]),
  )
  "{reason}: {steps.join(", ")}."
}

fn directions(night: Night, from: NearRoof, stop: Stop) -> Text {
  place = night.chain.city.resident(stop.roof)?.name else "home"
  if stop.roof == from {
    typed(stop.action)
  } else {
    "GO {place.upper_ascii()}, {typed(stop.action)}"
  }
}

// What the player would type for this action.
fn typed(action: Action) -> Text {
  match action {
    :walk(direction) => direction.name.upper_ascii()
    :wait => "WAIT"
    :say(_) => "SAY"
    :take_candle => "TAKE CANDLE"
    :lend_candle => "LEND CANDLE"
    :take_plank(direction) => "TAKE PLANK{side(direction)}"
    :lay_plank(direction) => "LAY PLANK{side(direction)}"
    :settle(_) => "SETTLE"
    :keep(word) => "KEEP {word.upper_ascii()}"
    :talk => "TALK"
    :ask => "ASK"
  }
}

fn side(direction: Direction?) -> Text {
  if direction is some(way) { " {way.name.upper_ascii()}" } else { "" }
}
