// Joins what belongs at each position with where that position is.
import ./assignments { Assignment }
import ./parts { Contents }
import ./placements { Location, Placement, Spot }
import ./positions { Position }

pub data Check { position: Position, contents: Contents, spot: Spot }

pub spec fn has_conflict(assignments: [Assignment]) -> Bool {
  any a in assignments {
    any b in assignments { a.position == b.position and a.contents != b.contents }
  }
}

// The placements put the position at this spot, and nowhere else.
pub spec fn is_only_at(placements: [Placement], position: Position, spot: Spot) -> Bool {
  (any each in placements { each.position == position }) and every each in placements {
    if each.position == position { each.spot == spot }
  }
}

// Returns the checks for one board, in order of position, or none if the output is blocked.
// A position is left out unless the placements give it exactly one spot.
pub fn checks(assignments: [Assignment], placements: [Placement]) -> List<Check>? {
  claim (result is none) == has_conflict(assignments)

  // Nothing is made up.
  claim if result is some(list) {
    every check in list {
      is_only_at(placements, check.position, check.spot) and any each in assignments {
        each.position == check.position and each.contents == check.contents
      }
    }
  }

  // Nothing that can be checked is left out.
  claim if result is some(list) {
    every each in assignments {
      every placement in placements {
        if placement.position == each.position
            and is_only_at(placements, each.position, placement.spot) {
          any check in list { check.position == each.position }
        }
      }
    }
  }

  // No position is checked twice. Two positions may still share a spot: see `fillers`.
  claim if result is some(list) { list.all_distinct(check => check.position) }

  wanted = try agreed_contents(assignments)
  spots = agreed_spots(placements)

  var found = List<Check>()
  for position, contents in wanted {
    invariant every check in found { not _rest.has(check.position) }
    invariant every done, _ in wanted {
      _rest.has(done) or not spots.has(done) or any check in found { check.position == done }
    }

    if spots.get(position) is some(spot) { found.push(Check { position, contents, spot }) }
  }

  found.sort_by(check => positions.order(check.position))
  found
}

// Maps each omitted position whose spot has a present check to the first such check's position.
pub fn fillers(checks: [Check]) -> Map<Position, Position> {
  claim every position, _ in result {
    any omitted in checks {
      omitted.position == position and any other in checks { other.fills(omitted) }
    }
  }

  claim every omitted in checks {
    every other in checks {
      if other.fills(omitted) { result.has(omitted.position) }
    }
  }

  var present = Map<Location, Position>()
  for at, check in checks {
    invariant every done in checks[..at] {
      done.contents is :empty or present.has(done.spot.location())
    }

    invariant every location, _ in present {
      any done in checks {
        done.contents is :part(_) and done.spot.location() == location
      }
    }

    if check.contents is :part(_) {
      _ = present.get_or_insert(check.spot.location(), check.position)
    }
  }

  var found = Map<Position, Position>()
  for at, check in checks {
    invariant every done in checks[..at] {
      if done.contents is :empty and present.has(done.spot.location()) { found.has(done.position) }
    }

    if check.contents is :empty and present.get(check.spot.location()) is some(filler) {
      found[check.position] = filler
    }
  }

  found
}

pub spec fn Check.fills(self, omitted: Check) -> Bool {
  @contents is :part(_)
    and omitted.contents is :empty
    and @spot.location() == omitted.spot.location()
}

// Returns none if any position is claimed for two different contents.
fn agreed_contents(assignments: [Assignment]) -> Map<Position, Contents>? {
  claim (result is none) == has_conflict(assignments)
  claim if result is some(agreed) {
    every each in assignments { agreed.get(each.position) == each.contents }
  }

  claim if result is some(agreed) {
    every position, _ in agreed {
      any each in assignments { each.position == position }
    }
  }

  var wanted = Map<Position, Contents>()
  for each in assignments {
    if wanted.get(each.position) is some(earlier) and earlier != each.contents { return none }
    wanted[each.position] = each.contents
  }

  wanted
}

// Leaves out a position whose lines give different spots.
fn agreed_spots(placements: [Placement]) -> Map<Position, Spot> {
  claim every position, spot in result { is_only_at(placements, position, spot) }
  claim every each in placements {
    if is_only_at(placements, each.position, each.spot) { result.has(each.position) }
  }

  var spots = Map<Position, Spot>(), disputed = Set<Position>()
  for at, each in placements {
    invariant every done in placements[..at] { spots.has(done.position) }
    invariant every position, spot in spots {
      any done in placements[..at] { done.position == position and done.spot == spot }
    }

    invariant every done in placements[..at] {
      disputed.has(done.position) or spots.get(done.position) == done.spot
    }

    invariant every done in placements {
      if is_only_at(placements, done.position, done.spot) { not disputed.has(done.position) }
    }

    if spots.get(each.position) is some(earlier) and earlier != each.spot {
      disputed.add(each.position)
    }

    spots[each.position] = each.spot
  }

  spots.retain((position, _) => not disputed.has(position))
  spots
}
