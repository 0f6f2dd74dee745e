// Works out a whole run's results from the files' contents.
import ./disagreements { Disagreement }
import ./inspection { Check }
import ./parts { PartsLine }
import ./placements { Placement }
import ./variants { Variant }

// `checks` is for one board, and is none if the variant is blocked.
pub data Outcome { variant: Text, checks: List<Check>? }

pub data Results { outcomes: List<Outcome>, disagreements: List<Disagreement> }

pub fn reconcile(lines: [PartsLine], placements: [Placement], variants: [Variant]) -> Results {
  listed = parts.assignments(lines)
  Results {
    outcomes: variants.map(variant => {
      Outcome {
        variant: variant.name,
        checks: inspection.checks(variant.apply(listed), placements),
      }
    }),
    disagreements: disagreements.find(lines, placements)
      + variants.flat_map(variant => disagreements.of_variant(variant, listed, placements)),
  }
}
