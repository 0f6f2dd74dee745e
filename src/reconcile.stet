// Works out a whole run's results from the files' contents.
import ./disagreements { Disagreement }
import ./evidence { is_true_of_board, is_true_of_variant }
import ./inspection { Check }
import ./parts { Contents, PartsLine }
import ./placements { Placement }
import ./positions { Position }
import ./variants { Variant }

// `checks` is for one board, and is none if the variant is blocked.
pub data Outcome { variant: Text, checks: List<Check>? }

pub data Results { outcomes: List<Outcome>, disagreements: List<Disagreement> }

pub fn reconcile(lines: [PartsLine], placements: [Placement], variants: [Variant]) -> Results {
  // Nothing false is reported.
  claim every each in result.disagreements {
    is_true_of_board(each, lines, placements)
      or any variant in variants { is_true_of_variant(each, variant, lines, placements) }
  }

  Results {
    outcomes: variants.map(variant => {
      Outcome { variant: variant.name, checks: checks_for(variant, lines, placements) }
    }),
    disagreements: disagreements.find(lines, placements)
      + variants.flat_map(variant => disagreements.of_variant(variant, lines, placements)),
  }
}

fn checks_for(variant: Variant, lines: [PartsLine], placements: [Placement]) -> List<Check>? {
  claim (result is none) == any position: Position { variant.has_clash(lines, position) }

  claim if result is some(list) {
    every check in list {
      variant.calls_for(lines, check.position, check.contents)
        and inspection.is_only_at(placements, check.position, check.spot)
    }
  }

  claim if result is some(list) {
    every placement in placements {
      every contents: Contents {
        if variant.calls_for(lines, placement.position, contents)
            and inspection.is_only_at(placements, placement.position, placement.spot) {
          any check in list { check.position == placement.position }
        }
      }
    }
  }

  claim if result is some(list) { list.all_distinct(check => check.position) }

  in_force = variant.apply(parts.assignments(lines))
  prove every each in in_force { variant.calls_for(lines, each.position, each.contents) }

  inspection.checks(in_force, placements)
}
