// Joins what belongs at each position with where that position is.
import ./parts { Assignment, Contents }
import ./placements { Placement, Spot }
import ./positions { Position }

pub data Check { position: Position, contents: Contents, spot: Spot }

// Returns the checks for one board, in order of position, or none if the output is blocked.
// A position is left out unless the placements give it exactly one spot.
pub fn checks(assignments: [Assignment], placements: [Placement]) -> List<Check>? {
  wanted = try agreed_contents(assignments)
  spots = agreed_spots(placements)

  var found = List<Check>()
  for position, contents in wanted {
    if spots.get(position) is some(spot) { found.push(Check { position, contents, spot }) }
  }

  found.sort_by(check => positions.order(check.position))
  found
}

// Returns none if any position is claimed for two different contents.
fn agreed_contents(assignments: [Assignment]) -> Map<Position, Contents>? {
  var wanted = Map<Position, Contents>()
  for each in assignments {
    if wanted.get(each.position) is some(earlier) and earlier != each.contents { return none }
    wanted[each.position] = each.contents
  }

  wanted
}

// Leaves out a position whose lines give different spots.
fn agreed_spots(placements: [Placement]) -> Map<Position, Spot> {
  var spots = Map<Position, Spot>(), disputed = Set<Position>()
  for each in placements {
    if spots.get(each.position) is some(earlier) and earlier != each.spot {
      disputed.add(each.position)
    }

    spots[each.position] = each.spot
  }

  spots.retain((position, _) => not disputed.has(position))
  spots
}
