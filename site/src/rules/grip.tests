import ./example
import ./span { Misfit }

type Reach = Int where -500 <= it <= 500

test "however far it's dragged, the point stays where a wire can hang" (across: Reach, up: Reach) {
  var survey = example.surveyed_in(2027)
  Grip.measured_point.move(edit survey, Move { across: F64(across) / 7.0, up: F64(up) / 7.0 })
  _ = survey.span.fit() catch why { expect why == Misfit.too_slack }
}

test "a grip on a tree or a corner that has gone moves nothing" {
  var survey = example.surveyed_in(2027)
  gone = each(Grip.tree(9), Grip.corner(9, 0), Grip.corner(1, 40), Grip.edge(1, 40))
  gone.move(edit survey, Move { across: 1.0, up: 1.0 })
  expect survey == example.surveyed_in(2027)
}
