// The design that's being edited, and all that's worked out from it.
import ./carpet { Carpet }
import ./design { Design }
import ./shopping { Item }
import ./substitutes { Substitute }

// The screen's library copies its state at each key, so the large parts are shared.
pub type Project {
  pub readonly design: Frozen<Design>,
  pub readonly carpet: Frozen<Carpet>,
  pub readonly items: List<Item>,
  pub readonly offers: List<Substitute>,
}

pub fn Project.new(take design: Design) -> Project {
  carpet = Carpet.of(design)
  items = shopping.list(carpet.flower_at, design.width_cm, design.prices)
  offers = substitutes.suggest(carpet.flower_at, design.width_cm, design.prices)
  Project { design: Frozen.of(design), carpet: Frozen.of(carpet), items, offers }
}

// Every edit goes through here, so nothing that's shown can be out of date.
pub fn Project.change(edit self, apply: fn(edit Design)) {
  var next = @design.value
  apply(edit next)
  if next != @design.value { self = Project.new(next) }
}
