import ./counts { Positive }
import ./fold { Prefix }

// How to write the report.
pub data Style {
  groups: Positive,          // how many groups to show in a tree or a list
  ranges: Positive,          // how many ranges to show in a label
  folds: List<Prefix>,       // the calls whose inside is left out
  draws_every_sample: Bool,  // or else just the last
  first_sample: Positive,    // the number in the first sample's heading
}
