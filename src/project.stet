// The design that's being edited, and all that's worked out from it.
import ./carpet { Carpet }
import ./design { Design }
import ./grid { Cell }
import ./plan { Plan }
import ./planner
import ./shopping { Item }
import ./substitutes { Substitute }

// The screen's library copies its state at each key, so the large parts are shared.
pub type Project {
  pub readonly design: Frozen<Design>,
  pub readonly carpet: Frozen<Carpet>,
  pub readonly items: List<Item>,
  pub readonly offers: List<Substitute>,
  pub readonly plan: Frozen<Plan>,
  // The anchor of each unreachable region.
  pub readonly unreachable: List<Cell>,
  undoable: List<Frozen<Design>> = [],
  redoable: List<Frozen<Design>> = [],
}

pub fn Project.new(take design: Design) -> Project {
  carpet = Carpet.of(design)
  items = shopping.list(carpet.flower_at, design.width_cm, design.prices)
  offers = substitutes.suggest(carpet.flower_at, design.width_cm, design.prices)
  plan = planner.plan_for(carpet, design.scale(), design.team)
  unreachable =
    carpet.regions.map(region => region.anchor).filter(cell => plan.job_at[cell] is :unreachable)
  Project {
    design: Frozen.of(design),
    carpet: Frozen.of(carpet),
    items,
    offers,
    plan: Frozen.of(plan),
    unreachable,
  }
}

// Every edit goes through here, so nothing that's shown can be out of date.
pub fn Project.change(edit self, apply: fn(edit Design)) {
  var next = @design.value
  apply(edit next)
  if next == @design.value { return }
  @undoable.push(@design)
  self = Project { ..Project.new(next), undoable: @undoable }
}

pub fn Project.undo(edit self) {
  earlier = @undoable.pop() else return
  @redoable.push(@design)
  @restore(earlier.value)
}

pub fn Project.redo(edit self) {
  later = @redoable.pop() else return
  @undoable.push(@design)
  @restore(later.value)
}

fn Project.restore(edit self, design: Design) {
  self = Project { ..Project.new(design), undoable: @undoable, redoable: @redoable }
}
