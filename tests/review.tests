import wizard { Step, StepKey, Wizard }
import ./support/helpers { fill, place, plain, start }

fn at_review() -> Wizard<Text> {
  var session = start([
    plain("name"),
    plain("country"),
    :step(Step { id: "nickname", is_required: false }),
    :step(Step { id: "visa", when: :equals("country", "Peru") }),
    plain("hobby"),
    :step(Step { id: "tax_number", depends_on: ["country"] }),
    :step(Step { id: "region", when: :equals("country", "Peru"), is_required: false }),
    :step(Step { id: "language", when: :answered("country") }),
  ])
  fill(edit session, ["Ann", "UK"])
  session.skip(StepKey("nickname"))
  fill(edit session, ["chess", "123", "English"])
  session
}

test "a change revisits the steps that it added or marked, and no others" {
  var session = at_review(), visited = List<Text>()
  session.go_to(StepKey("country"))
  for answer in ["Peru", "work", "456", "Cusco"] {
    fill(edit session, [answer])
    visited.push(place(session))
  }

  expect visited == ["visa", "tax_number", "region", "review"]
}

test "a change that affects nothing returns straight to the review" {
  var session = at_review()
  session.go_to(StepKey("name"))
  fill(edit session, ["Anne"])
  expect place(session) == "review"
}

test "back retraces a change, and undoing it returns to the review" {
  var session = at_review()
  session.go_to(StepKey("country"))
  fill(edit session, ["Peru", "work"])
  expect session.back() and place(session) == "visa"
  expect session.back() and place(session) == "country"
  fill(edit session, ["UK"])
  expect place(session) == "review"
}

test "back from the review follows the route" {
  var session = at_review()
  session.answer(StepKey("name"), "Anne")
  expect session.back() and place(session) == "language"
  expect session.back() and place(session) == "tax_number"
}
