// Chooses which regions stay bare when they can't all be laid.
import ./clearing { Clearing }
import ./deadlock { Mark }

// The other regions can be laid without these, and can't be with any one of them. Another choice
// may have fewer.
pub fn choose(stuck: Clearing) -> List<Mark> {
  // An obstacle that was given up early may only have been in the way because of a later one.
  needed_among(obstacles(stuck).reversed(), stuck)
}

// Gives up one region after another, until the rest can be lifted. The one with the most cells in
// reach is large and next to the bare floor, so giving it up widens that floor the most.
fn obstacles(take clearing: Clearing) -> List<Size> {
  var given_up = List<Size>()
  loop {
    choices = clearing.stuck_regions().filter(region => clearing.may_give_up(region))
    worst = choices.max_by(region => clearing.cells_in_reach(region)) else return given_up
    given_up.push(worst)
    clearing.leave_bare([worst])
  }
}

// Without all of `doubtful`, nothing would be stuck. This puts each back in turn, and returns those
// that then get stuck. Putting back more never makes room, so none has to be tried again.
//
// A clearing can only lose regions, so the first half is tried on a copy that's without the second.
fn needed_among(doubtful: [Size], take clearing: Clearing) -> List<Mark> {
  if not doubtful.any(region => clearing.is_stuck(region)) { return [] }
  if doubtful is [region] { return [Mark { region, deadlock: clearing.deadlock() }] }

  (first, second) = (doubtful[..doubtful.size / 2], doubtful[doubtful.size / 2..])
  var without_second = copy clearing
  without_second.leave_bare(second)
  var needed = needed_among(first, without_second)
  clearing.leave_bare(needed.map(mark => mark.region))
  needed.append(needed_among(second, clearing))
  needed
}
