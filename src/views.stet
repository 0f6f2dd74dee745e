// What the camera sees of the panel. A variant gets one list for each view.
import ./measures
import ./panel { Board, PanelSize, PanelSpot }
import ./placements { Side, Spot }

// How the line turns the panel over.
pub table Flip | spelling: Str {
  left_right   | "left-right"
  front_back   | "front-back"
}

// `whole` has both sides, as seen from the top.
pub type View = whole | top | bottom(Flip, PanelSize)

pub fn View.side(self) -> Side? {
  match self {
    :whole => none
    :top => :top
    :bottom(_, _) => :bottom
  }
}

// Returns where this view has a board's spot, or none if that's on the panel's other side.
pub fn View.locate(self, board: Board, spot: Spot) -> PanelSpot? {
  claim never panics

  place = board.place(spot)
  if @side() is some(side) and side != place.side { return none }

  if self is :bottom(flip, size) { flip.turn_over(place, size) } else { place }
}

// The side stays, since it says which of the panel's sides the spot is on.
fn Flip.turn_over(self, spot: PanelSpot, size: PanelSize) -> PanelSpot {
  // The two places are equally far from the line that the panel turns about.
  claim match self {
    :left_right => result.x.units + spot.x.units == size.width.units and result.y == spot.y
    :front_back => result.y.units + spot.y.units == size.height.units and result.x == spot.x
  }

  claim (result.rotation.units + spot.rotation.units) % 360_000
    == if self is :left_right { 180_000 } else { 0 }

  match self {
    :left_right => PanelSpot {
      ..spot,
      x: size.width - spot.x,
      rotation: measures.rotation_of(180 - spot.rotation),
    }
    :front_back => PanelSpot {
      ..spot,
      y: size.height - spot.y,
      rotation: measures.rotation_of(-spot.rotation),
    }
  }
}

// Each check of the single list is on exactly one side's list, and turning the panel back gives its
// exact place and rotation.
pub proof fn sides_make_up_the_whole(board: Board, spot: Spot, flip: Flip, size: PanelSize) {
  spec whole = View.whole.locate(board, spot)
  spec top = View.top.locate(board, spot)
  spec bottom = View.bottom(flip, size).locate(board, spot)

  claim whole == board.place(spot)
  claim (top is none) != (bottom is none)
  claim if top is some(seen) { seen.side is :top and whole == seen }
  claim if bottom is some(seen) { seen.side is :bottom and whole == flip.turn_over(seen, size) }
}

// Turning the panel over moves no spot onto it or off it, so off_panel needn't know of the flip.
pub proof fn camera_stays_on_the_panel(board: Board, spot: Spot, flip: Flip, size: PanelSize) {
  claim if View.bottom(flip, size).locate(board, spot) is some(seen) {
    size.has(seen) == size.has(board.place(spot))
  }
}

// Once the panel is turned over, a board that lay face down looks just like one that's face up. So
// the two ways of mirroring can't disagree about a part's place or its polarity.
pub proof fn flipped_board_looks_upright(spot: Spot, flip: Flip, size: PanelSize) {
  require spot.side is :top

  spec board = match flip {
    :left_right => Board { name: "1", x: size.width, y: 0, turn: :upright, side: :bottom }
    :front_back => Board { name: "1", x: 0, y: size.height, turn: :half, side: :bottom }
  }

  claim View.bottom(flip, size).locate(board, spot)
    == PanelSpot { x: spot.x, y: spot.y, rotation: spot.rotation, side: :bottom }
}
