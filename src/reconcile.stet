// Works out a whole run's results from the files' contents.
import ./disagreements { Disagreement }
import ./inspection { Check }
import ./parts { Contents, PartsLine }
import ./placements { Placement }
import ./positions { Position }
import ./variants { Variant }

// `checks` is for one board, and is none if the variant is blocked.
pub data Outcome { variant: Text, checks: List<Check>? }

pub data Results { outcomes: List<Outcome>, disagreements: List<Disagreement> }

pub fn reconcile(lines: [PartsLine], placements: [Placement], variants: [Variant]) -> Results {
  listed = parts.assignments(lines)
  Results {
    outcomes: variants.map(variant => {
      Outcome { variant: variant.name, checks: checks_for(variant, lines, placements) }
    }),
    disagreements: disagreements.find(lines, placements)
      + variants.flat_map(variant => disagreements.of_variant(variant, listed, placements)),
  }
}

// The variant's own lines ask for these contents, or else it's silent and the parts list does.
spec fn calls_for(
  variant: Variant,
  lines: [PartsLine],
  position: Position,
  contents: Contents,
) -> Bool {
  if variant.touches(position) {
    any change in variant.changes { change.position == position and change.contents == contents }
  } else {
    any line in lines { line.positions.has(position) and line.contents == contents }
  }
}

fn checks_for(variant: Variant, lines: [PartsLine], placements: [Placement]) -> List<Check>? {
  claim (result is none) == any position: Position, one: Contents, other: Contents {
    one != other
      and calls_for(variant, lines, position, one)
      and calls_for(variant, lines, position, other)
  }

  claim if result is some(list) {
    every check in list {
      calls_for(variant, lines, check.position, check.contents)
        and inspection.is_only_at(placements, check.position, check.spot)
    }
  }

  claim if result is some(list) {
    every placement in placements {
      every contents: Contents {
        if calls_for(variant, lines, placement.position, contents)
            and inspection.is_only_at(placements, placement.position, placement.spot) {
          any check in list { check.position == placement.position }
        }
      }
    }
  }

  claim if result is some(list) { list.all_distinct(check => check.position) }

  in_force = variant.apply(parts.assignments(lines))
  prove every each in in_force { calls_for(variant, lines, each.position, each.contents) }

  inspection.checks(in_force, placements)
}
