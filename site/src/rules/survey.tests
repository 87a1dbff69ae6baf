import ./example
import ./helpers { hedge }

fn add_hedge(edit survey: Survey) -> Int {
  tree = hedge(0, 5, 0.3)
  survey.add_tree(tree.name, tree.outline, tree.growth)
}

test "a new tree gets a number that no other has" {
  var survey = example.surveyed_in(2027)
  survey.remove_tree(2)
  expect add_hedge(edit survey) == 7
  expect survey.trees.map(tree => tree.id) == [1, 3, 4, 5, 6, 7]
}

type Step = add | remove(position: u8) | remove_newest | save_and_open

test "whatever is added, removed and saved, trees are numbered in turn" (steps: List<Step>) {
  start = example.surveyed_in(2027)
  var survey = Survey("New", 2027, start.span, start.figures, 4), added = 0
  for step in steps + [:add] {
    match step {
      :add => {
        added += 1
        expect add_hedge(edit survey) == added
      }
      :remove(position) => survey.remove_tree(Int(position) % (added + 1))
      :remove_newest => survey.remove_tree(added)
      :save_and_open => survey = json.decode<Survey>(json.encode(survey))
    }
  }
}

test "changing or removing a tree that has gone does nothing" {
  var survey = example.surveyed_in(2027)
  survey.update_tree(hedge(9, 5, 0))
  survey.remove_tree(9)
  expect survey == example.surveyed_in(2027)
}

test "a survey reads back, unless two trees share a number" {
  survey = example.surveyed_in(2027)
  text = json.encode(survey)
  expect json.try_decode<Survey>(text) == survey
  expect json.try_decode<Survey>(text.replace(`"id":2`, `"id":1`)) is none
}

test "a survey with a figure that's out of range doesn't read back" {
  text = json.encode(example.surveyed_in(2027))
  (good, bad) =
    each((`"celsius":90`, `"celsius":251`), (`"slope":2`, `"slope":41`), (`"visit":4`, `"visit":0`))
  expect text.contains(good) and json.try_decode<Survey>(text.replace(good, bad)) is none
}

test "the example's oak looks clear as measured, and is inside the limit when the wire is hot" {
  survey = example.surveyed_in(2027)
  corridor = survey.corridor()
  oak = survey.trees[2].crown_in(survey.span, 0)
  expect clearance.distance(oak, corridor.hangings[0]) > corridor.limit
  expect clearance.distance(oak, corridor.hangings[1]) < corridor.limit
}
