// The state of one game, and the actions that take time.
import ./city { City }
import ./roofs { Direction, NearRoof }

pub type Action = walk(Direction) | wait

// Why an action can't be done. A refused action takes no time.
pub type Refusal = no_roof(Direction)

pub type Night {
  pub readonly city: City,
  pub readonly you: NearRoof = roofs.home,
  pub readonly turn: Size = 0,
}

pub fn Night.new(take city: City) -> Night { Night { city } }

pub fn Night.act(edit self, action: Action) {
  match action {
    :walk(direction) => @you = roofs.step(@you, direction) else fail Refusal.no_roof(direction)
    :wait => {}
  }

  @turn += 1
}
