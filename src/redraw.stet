// Changes the shapes, and carries each region's flower over from what showed just before.
import ./covered
import ./design { Design }
import ./layers { Fill, Layer }
import ./matching
import ./outlines { Outline }
import ./regions { Region }
import ./shapes { Shape }

pub type Change =
  | add(Shape)
  | adjust(layer: Size, shape: Shape)
  | delete(layer: Size)
  | swap(layer: Size, other: Size)
  | delete_all

// A layer as it was, with its regions then, and the shape that it's to have.
data Draft { layer: Layer, showed: List<Region>, shape: Shape }

pub fn apply(edit redrawn: Design, change: Change) {
  match change {
    :add(shape) => carry_over(edit redrawn, (edit drafts) => {
      drafts.push(Draft { layer: Layer { shape }, showed: [], shape })
    })
    :adjust(layer, shape) => carry_over(edit redrawn, (edit drafts) => drafts[layer].shape = shape)
    :delete(layer) => carry_over(edit redrawn, (edit drafts) => _ = drafts.remove(layer))
    :swap(layer, other) => carry_over(edit redrawn, (edit drafts) => drafts.swap(layer, other))
    :delete_all => redrawn.layers.clear()  // No flower is left to carry over.
  }
}

// Lets `change` edit a draft of each layer, and makes the design's layers from what it leaves.
fn carry_over(edit redrawn: Design, change: fn(edit List<Draft>)) {
  before = redrawn.layout()
  var drafts = List.filled_by(redrawn.layers.size, index => Draft {
    layer: redrawn.layers[index],
    showed: before.regions.filter(region => region.layer == index),
    shape: redrawn.layers[index].shape,
  })

  change(edit drafts)
  after = regions.divide(drafts.map(draft => draft.shape))
  redrawn.layers = List.filled_by(drafts.size, index => {
    drafts[index].finished(after.regions.filter(region => region.layer == index))
  })
}

// Records the fills again, for the new shape and its regions.
fn Draft.finished(self, showing: [Region]) -> Layer {
  if @layer.has_plain_pattern() { return Layer { ..@layer, shape: @shape } }

  pattern_size = @layer.pattern_size else (1 + (@layer.last_repeat() else 0))
  var fills = List<Fill>()
  for repeat in 0..max(@shape.repeats, pattern_size) {
    source = if repeat < @layer.shape.repeats { repeat } else { repeat % pattern_size }
    fills.append(@carry(source, repeat, showing.filter(piece => piece.repeat == repeat)))
  }

  // A fill that hasn't changed goes on sharing its cells with the undo list.
  shared = fills.map(fill => @layer.fills.first_where(earlier => earlier == fill) else fill)
  Layer { shape: @shape, fills: shared, filled_as: @layer.shape_when_filled(), pattern_size }
}

// Returns the fills of a repeat that has these pieces, and takes over from the repeat `source`.
fn Draft.carry(self, source: Int, repeat: Int, pieces: [Region]) -> List<Fill> {
  if @layer.stored_for(source) is [only] { return [Fill { ..only, repeat }] }

  before = @fills_before(source)
  outline = Outline { shape: @shape, repeat }
  moved = before.map(fill => Fill { ..fill, cells: Frozen.of(@layer.carried_cells(fill, outline)) })
  out_of_view = covered.after_redraw(@layer, before, outline, pieces)
  layers.shortened(in_view(pieces, moved, :carrying) + out_of_view)
}

// Returns a fill for each region that a repeat showed, and those of what was out of view. An older
// file's fills may be for other regions, and a flower that they've lost mustn't come back.
fn Draft.fills_before(self, repeat: Int) -> List<Fill> {
  showed = @showed.filter(piece => piece.repeat == repeat)
  outline = Outline { shape: @layer.shape, repeat }
  in_view(showed, @layer.fills_of(repeat), :reading)
    + covered.after_redraw(@layer, @layer.stored_for(repeat), outline, showed)
}

// Returns the fills of these pieces, which are in view.
fn in_view(pieces: [Region], earlier: [Fill], rule: matching.Rule) -> List<Fill> {
  matching.fills_for(pieces, earlier, rule).map(fill => Fill { ..fill, is_on_present_shape: true })
}
