// A shape with its fills, as it's saved, and how each region's flower is read from those.
//
// Two edits record the fills again: src/refill.stet when regions are filled, and src/redraw.stet
// when shapes change. Both give the regions in view their flowers by src/matching.stet, and keep
// the rest by src/covered.stet.
import json { Json }
import ./flowers { Flower }
import ./grid { Cell }
import ./matching
import ./outlines { Outline }
import ./regions { Layout, Region }
import ./shapes { Shape }

// Some cells of one repeat, and their flower. Regions change whenever a shape does, so a fill says
// where its region was. It may be in view or under another shape, and neither flag says which.
pub data Fill {
  repeat: Repeat,
  anchor: Cell,
  flower: Flower?,
  // These are left out if the whole repeat has one flower, and the oldest files have none. Each
  // step of the undo list has a design, and they share these.
  cells: Frozen<List<Cell>> = Frozen.of([]),
  // Whether the cells were under another shape when theirs was last filled, and haven't shown
  // since. Such a fill counts last.
  has_stayed_hidden: Bool = false,
  // Whether the cells are placed on the layer's `shape`, and not on its `filled_as`. A change of
  // shapes sets this on the regions that it leaves in view, so it counts first. Filling has no need
  // to, since it makes the two shapes the same.
  is_on_present_shape: Bool = false,
}

pub Fill is Json {
  has_stayed_hidden as "is_hidden"
  is_on_present_shape as "is_in_view"
}

type Repeat = Int where 0 <= it < shapes.max_repeats

pub data Layer {
  shape: Shape,
  fills: List<Fill> = [],
  // The shape as it was when it was last filled. Without this, it's taken to be the present one.
  filled_as: Shape? = none,
  // Added repeats go on with the pattern of this many repeats, or else of all that have fills.
  pattern_size: shapes.Repeats? = none,
}

pub Layer is Json {
  version = 2
  fn upgrade(take old: LayerV1) -> Layer {
    Layer { shape: old.shape, fills: old.fills, filled_as: old.shape }
  }
}

data LayerV1 { shape: Shape, fills: List<Fill> = [] }

pub LayerV1 is Json

// Returns a layer whose repeats take turns at these flowers.
pub fn Layer.patterned(shape: Shape, pattern: [Flower]) -> Layer {
  Layer {
    shape,
    fills: List.filled_by(pattern.size, repeat => Fill {
      repeat,
      anchor: 0,
      flower: pattern[repeat],
    }),
  }
}

// Whether the fills are just a flower for each repeat of the pattern, in order. Those hold whatever
// the shape and its regions are.
pub fn Layer.has_plain_pattern(self) -> Bool {
  for index, fill in @fills {
    if fill.repeat != index { return false }
  }

  @pattern_size is none
}

pub fn layout_of(layers: [Layer]) -> Layout { regions.divide(layers.map(layer => layer.shape)) }

// Returns the flower of each of the layout's regions.
pub fn flowers_of(layers: [Layer], layout: Layout) -> List<Flower?> {
  layout.regions.chunks_by(region => (region.layer, region.repeat)).flat_map(pieces => {
    fills = layers[pieces[0].layer].fills_of(pieces[0].repeat)
    matching.flowers_for(pieces, fills, :reading)
  })
}

// Returns the last repeat that has a fill.
pub fn Layer.last_repeat(self) -> Repeat? { @fills.map(fill => fill.repeat).max() }

// Returns a repeat's fills, with their cells where they were recorded. When repeats are added, the
// pattern goes on.
pub fn Layer.stored_for(self, repeat: Repeat) -> List<Fill> {
  last_repeat =
    @last_repeat() else return [Fill { repeat, anchor: 0, flower: none, is_on_present_shape: true }]

  own = @fills.filter(fill => fill.repeat == repeat % (last_repeat + 1))
  if not own.is_empty() { return own }

  // An older file may have no fill for a repeat that was hidden when its shape was filled. That one
  // gets all the others, left where they are.
  @fills.map(fill => Fill { ..fill, repeat, is_on_present_shape: true })
}

pub fn Layer.shape_when_filled(self) -> Shape { @filled_as else @shape }

// Returns the outline that this fill's cells are placed on.
fn Layer.outline_under(self, fill: Fill) -> Outline {
  shape = if fill.is_on_present_shape { @shape } else { @shape_when_filled() }
  Outline { shape, repeat: fill.repeat }
}

// Returns a repeat's fills, placed on that repeat as it is now, for reading. This rounds more
// roughly than `carried_cells`, since older files were shown that way.
pub fn Layer.fills_of(self, repeat: Repeat) -> List<Fill> {
  outline = Outline { shape: @shape, repeat }
  @stored_for(repeat).map(fill => {
    from = @outline_under(fill)
    if from == outline { return fill }
    Fill {
      ..fill,
      repeat,
      anchor: outline.cell_for(fill.anchor, from),
      cells: Frozen.of(fill.cells.value.map(cell => outline.cell_for(cell, from))),
    }
  })
}

// Returns where a fill's cells lie on this outline, for a change of shapes. A cell that strayed
// across an edge would count as a join there. In the oldest files, the anchor has to stand for the
// cells.
pub fn Layer.carried_cells(self, fill: Fill, outline: Outline) -> List<Cell> {
  cells: List<Cell> = if fill.cells.value.is_empty() { [fill.anchor] } else { fill.cells.value }
  outline.cells_in_same_rings(cells, @outline_under(fill))
}

// One fill is enough for a repeat that has one flower, which keeps the file and the undo list
// small.
pub fn shortened(take fills: List<Fill>) -> List<Fill> {
  if fills.any(fill => fill.flower != fills[0].flower) { return fills }
  [Fill { ..fills[0], cells: Frozen.of([]), has_stayed_hidden: false, is_on_present_shape: false }]
}
