import ./deal
import ./guide
import ./player { flattened }
import ./roofs { Direction }

// What the page sets apart as someone's words, in order.
fn quotations(page: Page) -> Text {
  flattened(page.lines.filter(line => line.starts_with("    ")))
}

test "a wording is heard once, from a caller's roof or the next" (
  seed: u16,
  strolls: List<Direction>,
) {
  var night = Night.new(deal.city_for(seed)), ears = Ears.new(), heard = Set<(Int, Int)>()
  var steps = strolls.reversed()
  while not night.is_asleep() and not night.chain.is_lit(roofs.home) {
    was_turn = night.chain.turn
    way = if night.has_said_goodnight() { steps.pop() } else { none }
    night.act(
      if way is some(direction) { :walk(direction) } else { guide.next_action(night) }
    ) catch :no_roof {
      continue
    }

    for turn in was_turn + 1..=night.chain.turn {
      var expected = List<Text>(), page = Page.new()
      for id, sent in night.air.messages {
        hop = turn - sent.sent_at
        if not 1 <= hop < sent.path.size { continue }
        made = sent.changes.filter(change => sent.sent_at + change.hop + 1 <= turn)
        wording = made.last()?.said else sent.call.wording
        is_near = sent.path[hop - 1..hop + 1].any(
          roof => roof == night.you or roofs.are_adjacent(roof, night.you)
        )
        is_lullaby = night.lullaby() == sent and hop == sent.path.size - 1
        if (is_near and not heard.has((id, made.size))) or (is_lullaby and not is_near) {
          heard.add((id, made.size))
          expected.push("\"{wording.join(" ")}\"")
        }
      }

      ears.report(edit page, night, turn)
      expect quotations(page) == expected.join(" ")
    }
  }
}
