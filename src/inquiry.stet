// Finding out who changed a message, and why.
import ./cast { Neighbor }
import ./message { Message }
import ./news
import ./night { Night }
import ./page { Page }
import ./scenery
import ./words

// Lists every message, with where it is and who has changed it.
pub fn trace_all(edit page: Page, night: Night) {
  city = night.chain.city
  for sent in night.air.messages {
    holder = city.caller(sent.roof())
    whereabouts = match sent.state {
      :flying => "is with {holder}"
      :delivered => "reached {holder} at {scenery.clock(sent.landed_at())}"
      :lost => "was lost after it reached {holder}"
    }

    page.say("{heading(sent)} {whereabouts}.")
    names = words.listed(sent.changes.map(change => change.by.title))
    page.indented(
      2,
      if names.is_empty() { "Nobody has changed it." } else { "Changed by {names}." },
    )
  }

  for call in night.air.waiting {
    if night.chain.is_lit(call.from) or night.chain.is_lit(call.to) { continue }
    page.say("{city.caller(call.from)} is waiting for a chance to call {news.name(call.errand)}.")
  }

  page.say(
    if night.air.messages.is_empty() { "Nothing has been called yet." } else { trace_advice }
  )
}

const trace_advice =
  "GO to any of them and ASK, or TRACE a word to see who put it in or took it out."

pub fn trace_word(edit page: Page, night: Night, word: Str) {
  var findings = List<Text>()
  for sent in night.air.messages {
    if words.mention(sent.call.words, word) {
      findings.push("{heading(sent)} started out with it.")
    }

    for at, change in sent.changes {
      has_it = words.mention(change.said, word)
      if has_it != words.mention(sent.version(at), word) {
        deed = if has_it { "put it into" } else { "took it out of" }
        findings.push(
          "{change.by.title}, on {change.by.roof}, {deed} {news.name(sent.call.errand)}."
        )
      }
    }
  }

  if findings.is_empty() { findings.push("Nobody has called that word tonight.") }
  page.say(findings.join(" "))
}

// The neighbor owns up to every change that they've made tonight.
pub fn ask(edit page: Page, night: Night, neighbor: Neighbor) {
  city = night.chain.city
  if night.chain.is_lit(night.you) {
    page.say("You knock on the skylight, and {neighbor.title} comes to the foot of the ladder.")
  }

  var has_meddled = false
  for sent in night.air.messages {
    at = sent.changes.find_where(change => change.by == neighbor) else continue
    change = sent.changes[at]
    has_meddled = true
    page.say(
      "{neighbor.title} had {news.name(sent.call.errand)} from {city.caller(sent.path[change.hop - 1])} as:"
    )
    page.indented(4, words.quoted(sent.version(at)))
    page.indented(0, "and gave it to {city.caller(sent.path[change.hop + 1])} as:")
    page.indented(4, words.quoted(change.said))
  }

  if has_meddled {
    page.say("You ask why. \"{cast.reason(neighbor)}\"")
  } else {
    page.say("{neighbor.title} hasn't had the chance to change anything, but will TALK.")
  }
}

fn heading(sent: Message) -> Text {
  "{words.capitalized(news.name(sent.call.errand))} of {scenery.clock(sent.sent_at + 1)}"
}
