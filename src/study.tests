import ./harbor_file
import ./sketches { conditions, cove }

// These reach across the entrance from the west. The dam closes it, the slit leaves one cell
// where boats need two, and the mole leaves two.
const walls = """
  breakwater stub from 6,5 to 6,5 reflects 0.3
  breakwater dam from 6,5 to 12,5 reflects 0.3
  breakwater slit from 6,5 to 11,5 reflects 0.3
  breakwater mole from 6,5 to 10,5 reflects 0.3
  breakwater on-berth from 11,1 to 11,1 reflects 0.3

  """

fn study_of(text: Str) -> Study {
  file = harbor_file.parse(text)
  today = survey.conditions(file.harbor, survey.patterns(file.harbor, file.harbor.chart))
  Study.new(file.harbor, today, file.candidates)
}

test "the calmest candidates lose if they cut a berth off" {
  study = study_of(walls + cove)
  expect study.recommended?.name() == "mole"
  expect study.ranked.map(single => single.name()) == ["mole", "stub"]
  expect study.rejected.map(each => "{each.part.breakwater.name}:{each.cut_off.join("")}")
    == ["dam:ABC", "slit:ABC", "on-berth:C"]
}

test "nothing is recommended if every berth is calm already, or none can be" {
  study = study_of(walls + cove.replace("limit 0.2", each("limit 5", "limit 0.001")))
  expect study.ranked.size == 2 and study.recommended is none
}

test "of two equal candidates, the first is recommended" {
  twin = "breakwater twin from 10,5 to 6,5 reflects 0.3\n"
  study = study_of(twin + walls + cove)
  expect study.recommended?.name() == "twin"
}

test "ties go to the candidate that spoils fewer berths, and then to the lower wave" {
  today = conditions([0.1, 0.5, 0.5])
  best_first: List<List<Meters>> = [
    [0.2, 0.2, 0.2],
    [0.1, 0.1, 0.4],
    [0.1, 0.1, 0.9],
    [0.3, 0.1, 0.1],
  ]
  ranks = best_first.map(heights => candidate_rank(today, conditions(heights)))
  expect ranks[0] < ranks[1] < ranks[2] < ranks[3]
}
