import ./sample_boards { Place, survey_of }
import ./sample_plans { Plan, spare_plan }

// Says where each button is that may go, if "x" is spare.
fn going_from(text: Str) -> List<Text> {
  survey = survey_of("spare: x\n{text}")
  find_replaceable(survey)
    .map((cell, _) => "{survey.name(cell.page)} {cell.row + 1} {cell.column + 1}")
}

test "a button that only opens a page of that name isn't spare" {
  expect going_from("page: A\n| -> x | -> x | X\npage: x\n| -> A") == ["A 1 3"]
}

test "the link on a page's route stays, and a detour may go" {
  expect going_from("page: A\n| x -> B{each("", " | -> B")}\npage: B\n| -> A") == []
  expect going_from("page: A\n| x -> B | x -> B\npage: B\n| -> A") == ["A 1 2"]
}

test "of a page's two links with the same counts, one may go" {
  expect going_from("page: A\n| a | x -> B\n| {each("", "x")} -> B\npage: B\n| -> A") == ["A 1 2"]
}

test "the route that's shown stays, though another is as cheap" {
  row = "| x -> D | -> A"
  expect going_from("page: A\n| a | -> B\n| -> C\npage: B\n{row}\npage: C\n{row}\npage: D")
    == ["C 1 1"]
}

test "a page's last way back stays" {
  start = "page: A\n| -> B | -> C\npage: B\n"
  expect going_from("{start}| x -> A\npage: C\n| x -> B") == []
  expect going_from("{start}| x -> A | -> C\npage: C\n| -> B") == []
  expect going_from("{start}| x -> A | -> C\npage: C\n| -> A") == ["B 1 1"]
  expect going_from("{start}| x -> A | x -> A\npage: C") == ["B 1 1"]
  expect going_from("{start}| -> C | | x -> A\npage: C\n| x -> A | -> B") == ["C 1 1"]
}

test "agrees with taking out each button and trying every walk" (plan: Plan) { expect_model(plan) }

test "agrees with taking out each button and trying every walk on tight boards" {
  for seed in 0..300 { expect_model(spare_plan(seed)) }
}

fn expect_model(plan: Plan) {
  places = find_replaceable(survey_of(plan.file())).map((cell, _) => {
    Place { page: cell.page, row: cell.row, column: cell.column }
  })

  expect places.sorted() == plan.replaceable_places().sorted()
}
