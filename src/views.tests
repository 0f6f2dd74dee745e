const size = PanelSize { width: 160, height: 100 }

test "the bottom is mirrored about the middle of the panel" {
  board = panel.single_board()
  spot = Spot { x: 20, y: 8, rotation: 200, side: :bottom }
  expect View.top.locate(board, spot) is none
  expect View.bottom(:left_right, size).locate(board, spot)
    == PanelSpot { x: 140, y: 8, rotation: 340, side: :bottom }
  expect View.bottom(:front_back, size).locate(board, spot)
    == PanelSpot { x: 20, y: 92, rotation: 160, side: :bottom }
}

test "a mirrored rotation is never 360" {
  (flip, rotation): (Flip, measures.Rotation) = each((:left_right, 180), (:front_back, 0))
  spot = Spot { x: 0, y: 0, rotation, side: :bottom }
  expect View.bottom(flip, size).locate(panel.single_board(), spot)?.rotation == 0
}

test "the farthest spot is mirrored exactly on the largest panel" {
  far: panel.Extent = 1_000_000_000_000
  board = Board { name: "A", x: -far, y: -far, turn: :upright, side: :bottom }
  view = View.bottom(:left_right, PanelSize { width: far, height: far })
  expect view.locate(board, Spot { x: far, y: -far, rotation: 359.999, side: :top })
    == PanelSpot { x: far * 3, y: far * -2, rotation: 359.999, side: :bottom }
}
