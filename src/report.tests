import ./harbor_file
import ./sketches { conditions, cove }
import ./units { Meters }

// Returns the entry and the advice for a candidate that changes the cove's berths like this.
fn wording(before: [Meters], after: [Meters]) -> (Text, Text) {
  file = harbor_file.parse("breakwater mole from 6,5 to 10,5 reflects 0.3\n" + cove)
  today = conditions(before)
  trial = Trial { breakwater: file.candidates[0], berths: conditions(after) }
  (trial_entry(file.harbor, today, trial), advice(file.harbor, today, trial))
}

test "a berth that loses its calm is named, however small the change" {
  (entry, advised) = wording([0.2, 0.3, 0.201], [0.201, 0.1, 0.2])
  expect entry == """
    mole from 6,5 to 10,5 reflects 0.3: 2 of 3 calm
      helps  B  0.300 → 0.100 m  now calm
      helps  C  0.201 → 0.200 m  now calm
      harms  A  0.200 → 0.201 m  no longer calm

    """
  expect advised == """
    Recommended: mole from 6,5 to 10,5 reflects 0.3
    Calm berths: 2 of 3, up from 1
    No longer calm: A

    """
}

test "changes that don't cross the limit are listed too" {
  (entry, advised) = wording([0.3, 0.5, 0.3], [0.4, 0.3, 0.1])
  expect entry.ends_with("  helps  B  0.500 → 0.300 m\n  harms  A  0.300 → 0.400 m\n")
  expect advised.ends_with("up from 0\nStill rough: A B\n")
  expect wording([0.3, 0.3, 0.3], [0.3, 0.31, 0.3]).0.ends_with("\n  no berth changes much\n")
}
