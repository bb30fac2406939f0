// Finding out who changed a message, and why.
import ./cast { Neighbor }
import ./message { Message }
import ./news
import ./night { Night }
import ./page { Page }
import ./pieces { Pieces }
import ./prose
import ./roofs { Roof }
import ./scenery

// Lists every message, with where it is and who has changed it.
pub fn trace_all(edit page: Page, night: Night) {
  for sent in night.air.messages {
    holder = night.caller(sent.roof(), sent.landed_at())
    whereabouts = match sent.state {
      :flying => "is with {holder}"
      :delivered => "reached {holder} at {scenery.clock(sent.landed_at())}"
      :lost => "was lost after it reached {holder}"
    }

    page.say("{heading(sent)} {whereabouts}.")
    names = prose.listed(sent.changes.map(change => change.by.title))
    page.indented(
      2,
      if names.is_empty() { "Nobody has changed it." } else { "Changed by {names}." },
    )
  }

  for call in night.air.waiting {
    if night.chain.is_lit(call.from) or night.chain.is_lit(call.to) { continue }
    sender = night.caller(call.from, night.chain.turn + 1)
    page.say("{sender} is waiting for a chance to call {news.name(call.errand)}.")
  }

  page.say(
    if night.air.messages.is_empty() { "Nothing has been called yet." } else { trace_advice }
  )
}

const trace_advice =
  "GO to any of them and ASK, or TRACE a word to see who put it in or took it out."

pub fn trace_word(edit page: Page, night: Night, word: Str) {
  // "Trace the reply" asks where it is. But a neighbor may have changed that very word too.
  if word is "goodnight" | "reply" | "message" | "messages" {
    trace_all(edit page, night)
    if night.air.messages.all(sent => changes_to(word, sent).is_empty()) { return }
  }

  var findings = List<Text>()
  for sent in night.air.messages {
    if pieces.have_word(sent.call.wording, word) {
      findings.push("{heading(sent)} started out with it.")
    }

    for at in changes_to(word, sent) {
      change = sent.changes[at]
      deed = if pieces.have_word(change.said, word) { "put it into" } else { "took it out of" }
      findings.push("{change.by.title}, on {change.by.roof}, {deed} {news.name(sent.call.errand)}.")
    }
  }

  if findings.is_empty() { findings.push("Nobody has called that word tonight.") }
  page.say(findings.join(" "))
}

// Returns the positions of the changes that put the word in or took it out.
fn changes_to(word: Str, sent: Message) -> List<Size> {
  claim every at, change in sent.changes {
    result.has(at)
      == (pieces.have_word(change.said, word) != pieces.have_word(heard_by(sent, at), word))
  }

  // A word never comes or goes with nobody to answer for it.
  claim if result.is_empty() {
    pieces.have_word(sent.wording(), word) == pieces.have_word(sent.call.wording, word)
  }

  var found = List<Size>()
  for at, change in sent.changes {
    invariant every earlier in found {
      earlier < at
        and pieces.have_word(sent.changes[earlier].said, word)
          != pieces.have_word(heard_by(sent, earlier), word)
    }

    if pieces.have_word(change.said, word) != pieces.have_word(sent.version(at), word) {
      found.push(at)
    }
  }

  found
}

// Whoever made this change had the words from the one before, or else from the sender.
spec fn heard_by(sent: Message, at: Size) -> Pieces {
  if at == 0 { sent.call.wording } else { sent.changes[at - 1].said }
}

// What one neighbor did to one message.
data Confession { from: Roof, heard: Pieces, heard_at: Int, to: Roof, said: Pieces }

fn confession(neighbor: Neighbor, sent: Message) -> Confession? {
  claim (result is none) == every change in sent.changes { change.by != neighbor }
  claim every at, change in sent.changes {
    if change.by == neighbor {
      result is some(told)
        and told.heard == heard_by(sent, at)
        and told.heard_at == sent.sent_at + change.hop
        and told.said == change.said
        and told.from == sent.path[change.hop - 1]
        and told.to == sent.path[change.hop + 1]
    }
  }

  at = try sent.changes.find_where(change => change.by == neighbor)
  change = sent.changes[at]
  Confession {
    from: sent.path[change.hop - 1],
    heard: sent.version(at),
    heard_at: sent.sent_at + change.hop,
    to: sent.path[change.hop + 1],
    said: change.said,
  }
}

// Whether whoever lives here has put this word into a message, or taken it out.
pub fn has_changed(night: Night, word: Str) -> Bool {
  neighbor = night.chain.city.resident(night.you) else return false
  night.air.messages.any(sent => changes_to(word, sent).any(at => sent.changes[at].by == neighbor))
}

// Whoever lives here owns up to every change that they've made tonight.
pub fn own_up(edit page: Page, night: Night) {
  neighbor = night.chain.city.resident(night.you)
    else return page.say("Milo says things exactly as he hears them. Ask any of his teachers.")
  var has_meddled = false
  for sent in night.air.messages {
    told = confession(neighbor, sent) else continue
    has_meddled = true
    (from, to) = (night.caller(told.from, told.heard_at), night.caller(told.to, told.heard_at + 1))
    page.say("{neighbor.title} had {news.name(sent.call.errand)} from {from} as:")
    page.indented(4, prose.quoted(told.heard))
    page.indented(0, "and gave it to {to} as:")
    page.indented(4, prose.quoted(told.said))
  }

  if has_meddled {
    page.say("You ask why. \"{cast.reason(neighbor)}\"")
  } else {
    page.say("{neighbor.title} hasn't had the chance to change anything, but will TALK.")
  }

  if scenery.promise(night) is some(text) { page.say(text) }
}

fn heading(sent: Message) -> Text {
  "{prose.capitalized(news.name(sent.call.errand))} of {scenery.clock(sent.sent_at + 1)}"
}
