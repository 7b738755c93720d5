// The design that's being edited, and all that's worked out from it.
import ./carpet { Carpet }
import ./design { Design }
import ./grid { Cell }
import ./plan { Plan }
import ./planner
import ./reach
import ./shopping { Item }
import ./substitutes { Substitute }

// The screen's library copies its state at each key, so the large parts are shared.
pub type Project {
  pub readonly design: Frozen<Design>,
  pub readonly carpet: Frozen<Carpet>,
  pub readonly items: List<Item>,
  pub readonly offers: List<Substitute>,
  pub readonly plan: Frozen<Plan>,
  // The anchor of each unreachable region.
  pub readonly unreachable: List<Cell>,
  undoable: List<Frozen<Design>> = [],
  redoable: List<Frozen<Design>> = [],
}
  // Whatever is edited, undone or redone, all of this is for the design as it is now.
  claim @carpet.value == Carpet.of(@design.value)
  claim @items == shopping.list(@carpet.flower_at, @design.width_cm, @design.prices)
  claim @offers
    == substitutes.suggest(@carpet.flower_at, @design.width_cm, @design.prices, @design.sold_out)
  claim is_plan_for(@plan.value, @carpet.value, @design.value)

// The plan keeps the rules at the width, the reach and the team's size that the pupils have set.
// It only lays regions in parts if they've asked for that, and then only those that "whole" marks.
spec fn is_plan_for(found: Plan, carpet: Carpet, design: Design) -> Bool {
  scale = reach.Scale { width_cm: design.width_cm, reach_cm: design.reach_cm }
  plan.is_safe(found, carpet, scale, design.team)
    and plan.needs_every_mark(found, carpet, scale)
    and if design.lays_in_parts {
      planner.adds_parts_to(found, planner.plan_for(carpet, scale, design.team), carpet)
    } else {
      found == planner.plan_for(carpet, scale, design.team)
    }
}

pub fn Project.new(take design: Design) -> Project {
  carpet = Carpet.of(design)
  (items, offers) = list_and_offers(carpet, design)
  plan = if design.lays_in_parts {
    planner.plan_in_parts(carpet, design.scale(), design.team)
  } else {
    planner.plan_for(carpet, design.scale(), design.team)
  }

  unreachable =
    carpet.regions.map(region => region.anchor).filter(cell => plan.job_at[cell] is :unreachable)
  Project {
    design: Frozen.of(design),
    carpet: Frozen.of(carpet),
    items,
    offers,
    plan: Frozen.of(plan),
    unreachable,
  }
}

// This is all that depends on the prices, or on what's sold out.
fn list_and_offers(carpet: Carpet, design: Design) -> (List<Item>, List<Substitute>) {
  (
    shopping.list(carpet.flower_at, design.width_cm, design.prices),
    substitutes.suggest(carpet.flower_at, design.width_cm, design.prices, design.sold_out),
  )
}

// Every edit goes through here, so nothing that's shown can be out of date.
pub fn Project.change(edit self, apply: fn(edit Design)) {
  var next = @design.value
  apply(edit next)
  if next == @design.value { return }
  @undoable.push(@design)
  @redoable.clear()
  @switch_to(next)
}

// An edit counts even if it's been undone.
pub fn Project.was_edited(self) -> Bool { not @undoable.is_empty() or not @redoable.is_empty() }

pub fn Project.undo(edit self) {
  earlier = @undoable.pop() else return
  @redoable.push(@design)
  @switch_to(earlier.value)
}

pub fn Project.redo(edit self) {
  later = @redoable.pop() else return
  @undoable.push(@design)
  @switch_to(later.value)
}

// Planning can take most of a second, which is too slow for a held key. So a change of prices or of
// what's sold out keeps the carpet and its plan.
fn Project.switch_to(edit self, take design: Design) {
  if design != Design { ..@design.value, prices: design.prices, sold_out: design.sold_out } {
    self = Project { ..Project.new(design), undoable: @undoable, redoable: @redoable }
    return
  }

  (@items, @offers) = list_and_offers(@carpet.value, design)
  @design = Frozen.of(design)
}
