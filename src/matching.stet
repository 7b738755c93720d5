// Gives the pieces of one repeat their flowers, from fills whose cells have been moved onto it.
import ./flowers { Flower }
import ./grid { Cell }
import ./layers { Fill }
import ./regions { Region }

// The two rules differ only in `weight` and `gap` below.
// - `carrying` takes the flowers across one change of shapes, as NOTES.md describes.
// - `reading` gets them from a layer's fills. This version records a fill for each region, or one
//   for the whole repeat, so there's nothing to weigh. But an older file may have the fills of a
//   drawing from many edits ago, and has to be weighed as the version that wrote it did.
pub type Rule = carrying | reading

// Each piece takes the flower of the best fill that has cells in it, or else of the nearest.
pub fn flowers_for(pieces: [Region], fills: [Fill], rule: Rule) -> List<Flower?> {
  if fills is [only] { return pieces.map(_ => only.flower) }

  overlaps = overlaps_of(pieces, fills)
  List.filled_by(pieces.size, index => {
    best = overlaps[index].max_by(overlap => {
      fill = fills[overlap.fill]
      (fill.is_on_present_shape, not fill.has_stayed_hidden, rule.weight(fill, overlap))
    })

    if best is some(overlap) { return fills[overlap.fill].flower }
    fills.min_by(fill => (fill.has_stayed_hidden, rule.gap(fill, pieces[index])))?.flower
  })
}

// Returns a fill for each piece, with the flower that it takes from these.
pub fn fills_for(pieces: [Region], earlier: [Fill], rule: Rule) -> List<Fill> {
  found = flowers_for(pieces, earlier, rule)
  List.filled_by(pieces.size, index => {
    piece = pieces[index]
    Fill {
      repeat: piece.repeat,
      anchor: piece.anchor,
      flower: found[index],
      cells: Frozen.of(piece.cells),
    }
  })
}

// How many cells a fill has in one piece, and whether no other piece has more of them. `fill` is
// its position in the list.
data Overlap { fill: Size, cells: Int, is_greatest: Bool }

// Returns the overlaps of each piece.
fn overlaps_of(pieces: [Region], fills: [Fill]) -> List<List<Overlap>> {
  var piece_at: List<u16?> = List.filled(grid.cell_count, none)
  for index, piece in pieces {
    for cell in piece.cells { piece_at[cell] = u16(index) }
  }

  var overlaps = List.filled(pieces.size, List<Overlap>())
  for index, fill in fills {
    var counts = List.filled(pieces.size, 0)
    for cell in fill.cells.value {
      if piece_at[cell] is some(piece) { counts[piece] += 1 }
    }

    most = counts.max()
    for piece, cells in counts {
      if cells == 0 { continue }
      overlaps[piece].push(Overlap { fill: index, cells, is_greatest: cells == most })
    }
  }

  overlaps
}

// In reading, each fill counts as this many cells larger than it is. So of two that are wholly in a
// region the larger wins, and a crumb doesn't outweigh most of a petal.
const extra_cells = 10

fn Rule.weight(self, fill: Fill, overlap: Overlap) -> F64 {
  size = fill.cells.value.size
  match self {
    // A region that was in view counts at its full size in the piece that has the most of it, so of
    // those that join, the largest wins.
    :carrying =>
      F64(if fill.is_on_present_shape and overlap.is_greatest { size } else { overlap.cells })

    // This is the share of the fill that's in the piece.
    :reading => F64(overlap.cells) / F64(size + extra_cells)
  }
}

fn Rule.gap(self, fill: Fill, piece: Region) -> Int {
  match self {
    // A covered fill may be gathered from several places, so its anchor says little.
    :carrying => squared_gap(piece.anchor, fill.cells.value)

    // In the oldest files, a fill has nothing but its anchor.
    :reading => squared_gap(fill.anchor, piece.cells)
  }
}

fn squared_gap(anchor: Cell, cells: [Cell]) -> Int {
  from = grid.point_of(anchor)
  var least = Int.max_value()
  for cell in cells {
    least = min(least, from.squared_distance(grid.point_of(cell)))
  }

  least
}
