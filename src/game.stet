// One sitting at the game: turns each line of input into a page of output.
import ./aim
import ./cast { Neighbor }
import ./chart
import ./city { City }
import ./command { Command }
import ./commas
import ./ending
import ./hints
import ./inquiry
import ./instructions
import ./narration
import ./news { Ears }
import ./night { Action, Night }
import ./page { Page }
import ./refusals
import ./roofs { NearRoof }
import ./scenery
import ./talk
import ./walking

pub type Game {
  pub readonly night: Night,
  pub readonly has_quit: Bool = false,
  ears: Ears = Ears.new(),
}

pub fn Game.new(take city: City) -> Game { Game { night: Night.new(city) } }

pub fn Game.respond(edit self, line: Str) -> Page {
  spec given = commas.parse_line(line)
  claim @has_quit == (old @has_quit or command.is_quit(line))

  // Mistyping never costs time, and nor does a line that only looks or asks.
  claim if commas.is_mistyped(line) or every order in given { not order.can_take_time() } {
    @night.stands_still(old @night)
  }

  // The commands are done one by one, up to the first that can't be.
  claim if can_do_first(given.size, given, old self) {
    identical(self, game_after_first(given.size, given, old self))
  }

  claim every at in 0..given.size {
    if can_do_first(at, given, old self) and not can_do_first(at + 1, given, old self) {
      identical(self, game_after_first(at, given, old self))
    }
  }

  var page = Page.new()
  orders = commas.parse_line(line)
  for at, order in orders {
    invariant can_do_first(at, orders, old self)
    invariant identical(self, game_after_first(at, orders, old self))
    invariant @has_quit == (old @has_quit or orders[..at].has(:quit))
    invariant every earlier in orders[..at] { earlier is not :unclear(_) }

    spec before = self
    var answer = Page.new()
    is_done = @carry_out(edit answer, order)
    prove identical(self, done_alone(before, order).0) and is_done == done_alone(before, order).1
    page.append(answer)
    if not is_done {
      if at + 1 < orders.size { page.say("The rest of the line is dropped.") }
      break
    }
  }

  if not command.is_quit(line) { page.say(scenery.status(@night)) }
  page
}

// Returns false if the command can't be done, and then the page says why.
fn Game.carry_out(edit self, edit page: Page, order: Command) -> Bool {
  // A command that can't be done changes nothing, and a GO can always be done.
  claim result or identical(self, old self)
  claim if order is :visit(_) | :go_home | :quit { result }
  claim if order is :impossible(_) | :unclear(_) { not result }

  // An action that's refused takes no time, so it can't be passed off as done.
  claim if result and order is :act(action) {
    @night.chain.turn == old @night.chain.turn + (old @night).turns_for(action)
  }

  // Only doing something or going somewhere takes time, and only QUIT ends the game.
  claim if order is not :act(_) | :act_with(_, _) | :visit(_) | :go_home | :take_anything {
    @night.stands_still(old @night)
  }

  claim @has_quit == (old @has_quit or order is :quit)

  // An action is taken just once, and costs nothing if it's refused.
  claim if order is :act(action) { @night == night_after(old @night, action) }

  // Any neighbor can be visited, at any time of the night.
  claim if order is :visit(neighbor) { @night.chain.city.resident(@night.you) == neighbor }

  claim if order is :go_home { @night.you == roofs.home }
  claim if order is :visit(_) | :go_home { has_only_walked(old @night, @night) }

  // A bare TAKE is one of the two kinds, or nothing, and never reopens a gap.
  claim if order is :take_anything {
    (@night == old @night
        or @night == night_after(old @night, :take_candle(none))
        or @night == night_after(old @night, :take_plank(none, none)))
      and (every candle in old @night.chain.candles {
        if candle is :lent(_) { @night.chain.candles.has(candle) }
      })
      and every plank in old @night.chain.planks {
        if plank is :laid(_) { @night.chain.planks.has(plank) }
      }
  }

  // Naming someone adds no time, and nothing happens unless they're within reach. Any feud or thing
  // that's named still counts.
  claim if order is :act_with(action, named) {
    @night == old @night or has_acted_with(named, action, old @night, @night)
  }

  match order {
    :act(action) => return @perform(edit page, action)
    :act_with(action, named) => return @perform_with(edit page, action, named)
    :visit(neighbor) => @travel(edit page, @night.chain.city.roof_of(neighbor))
    :go_home => @travel(edit page, roofs.home)
    :take_anything => {
      if @likeliest_take() is some(action) { return @perform(edit page, action) }
      page.say("There's nothing spare here. To take something back, say which: CANDLE or PLANK.")
      return false
    }
    :talk(to) => return @call_on(edit page, to) and @perform(edit page, :talk)
    :ask(whom) => return @call_on(edit page, whom) and @perform(edit page, :ask)
    :ask_about_feud(whom, topic) => {
      if not @call_on(edit page, whom) { return false }
      _ = @perform(edit page, :talk)
      if inquiry.has_changed(@night, topic) { _ = @perform(edit page, :ask) }
    }
    :hint => hints.next(edit page, @night)
    :hint_worry => hints.about_worry(edit page, @night)
    :map => chart.draw(edit page, @night)
    :trace_all => inquiry.trace_all(edit page, @night)
    :trace_word(word) => inquiry.trace_word(edit page, @night, word)
    :look => {
      page.say(scenery.sky(@night))
      scenery.look(edit page, @night)
    }
    :inventory => page.say(scenery.pockets(@night))
    :help => instructions.help(edit page)
    :impossible(reason) | :unclear(reason) => {
      page.say(reason)
      return false
    }
    :quit => {
      @has_quit = true
      ending.tell(edit page, @night)
    }
  }

  true
}

// Returns false if the action is refused.
fn Game.perform(edit self, edit page: Page, action: Action) -> Bool {
  claim @night == night_after(old @night, action)

  (was_at, was_turn) = (@night.you, @night.chain.turn)
  @night.act(action) catch refusal {
    page.say(refusals.excuse(refusal))
    return false
  }

  narration.describe(edit page, @night, action, was_at)
  @report_since(edit page, was_turn)
  true
}

// A walk to the neighbor who is already here counts as done.
fn Game.perform_with(edit self, edit page: Page, action: Action, named: [Neighbor]) -> Bool {
  claim @night == old @night or has_acted_with(named, action, old @night, @night)

  var meant = copy action
  for at, neighbor in named {
    invariant aim.reach(meant) == aim.reach(action)
      and meant.target() == action.target()
      and @night.turns_for(meant) == @night.turns_for(action)
    invariant every earlier in named[..at] { aim.is_within(aim.reach(action), earlier, @night) }

    meant = aim.at(neighbor, meant, @night) else {
      is_here = @is_with(edit page, neighbor)
      if is_here { page.say("You're there already.") }
      return is_here
    }
  }

  @perform(edit page, meant)
}

// Gets the ear of whoever lives here. Returns false if the player named someone else.
fn Game.call_on(self, edit page: Page, named: Neighbor?) -> Bool {
  if not @is_with(edit page, named) { return false }
  talk.knock_if_indoors(edit page, @night)
  true
}

// If the player named someone who lives elsewhere, says where.
fn Game.is_with(self, edit page: Page, named: Neighbor?) -> Bool {
  neighbor = named else return true
  if @night.chain.city.resident(@night.you) == neighbor { return true }
  page.say(
    "{neighbor.title} is over at {neighbor.roof}. You could GO {neighbor.name.upper_ascii()}."
  )
  false
}

// Walks all the way, and describes only the last roof.
fn Game.travel(edit self, edit page: Page, to: NearRoof) {
  claim @night.you == to and @night.chain.city == old @night.chain.city
  claim has_only_walked(old @night, @night)

  if @night.you == to { page.say("You're there already.") }
  while walking.first_step(@night.chain, @night.you, to) is some(direction) {
    invariant roofs.distance(old @night.you, to) - roofs.distance(@night.you, to)
      <= @night.chain.turn - old @night.chain.turn
      <= 2 * (roofs.distance(old @night.you, to) - roofs.distance(@night.you, to))

    if roofs.step(@night.you, direction) == to {
      _ = @perform(edit page, :walk(direction))
      return
    }

    was_turn = @night.chain.turn
    @night.act(:walk(direction)) catch _ { panic("a step toward a roof is never refused") }
    page.say("You go {direction.name}, by {scenery.place(@night)}.")
    @report_since(edit page, was_turn)
  }
}

fn Game.report_since(edit self, edit page: Page, was_turn: Size) {
  for turn in was_turn + 1..=@night.chain.turn { @ears.report(edit page, @night, turn) }
}

// A bare TAKE never undoes the player's work.
fn Game.likeliest_take(self) -> Action? {
  if @night.chain.candles.has(:spare(@night.you)) { return :take_candle(none) }
  if @night.chain.planks.has(:spare(@night.you)) { :take_plank(none, none) } else { none }
}

// The rest of this file is only for the claims above.

// The game after this one command, and whether it could be done.
fn done_alone(game: Game, order: Command) -> (Game, Bool) {
  var next = copy game, page = Page.new()
  is_done = next.carry_out(edit page, order)
  (next, is_done)
}

// The game after the first `count` commands, each done alone.
spec fn game_after_first(count: Int, orders: [Command], game: Game) -> Game {
  if not (0 < count <= orders.size) { return game }
  done_alone(game_after_first(count - 1, orders, game), orders[count - 1]).0
}

spec fn can_do_first(count: Int, orders: [Command], game: Game) -> Bool {
  every at, order in orders {
    if at < count { done_alone(game_after_first(at, orders, game), order).1 }
  }
}

// The night once the action has been taken or refused, with nothing else done.
fn night_after(night: Night, action: Action) -> Night {
  var next = copy night
  next.act(action) catch _ { return night }
  next
}

// The walk took one or two turns for each roof, so none if the player was there already.
spec fn has_only_walked(before: Night, now: Night) -> Bool {
  distance = roofs.distance(before.you, now.you)
  distance <= now.chain.turn - before.chain.turn <= 2 * distance
    and now.chain.candles == before.chain.candles
    and now.chain.planks == before.chain.planks
}

spec fn has_acted_with(named: [Neighbor], action: Action, before: Night, now: Night) -> Bool {
  now.chain.turn == before.chain.turn + before.turns_for(action)
    and now.has_touched_only(action.target(), before)
    and every neighbor in named { aim.is_within(aim.reach(action), neighbor, before) }
}
