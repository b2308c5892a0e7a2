import wizard { StepKey, Wizard }
import ./support/helpers { fill, finished, place, plain, reachable, start }

fn three_steps() -> Wizard<Text> { start([plain("name"), plain("town"), plain("job")]) }

test "steps are asked in order, and end at the review" {
  var session = three_steps()
  expect place(session) == "name"
  fill(edit session, ["Ann", "Leeds"])
  expect place(session) == "job" and not session.can_finish()
  fill(edit session, ["nurse"])
  expect place(session) == "review" and session.can_finish()
  expect finished(session) == "name=Ann town=Leeds job=nurse"
  expect session.finish().get("town") == "Leeds"
}

test "nothing gets past an unfinished step" {
  var session = three_steps()
  fill(edit session, ["Ann"])
  expect reachable(session) == "name town"
  expect session.go_to(StepKey("job")) fails :unfinished(StepKey { step: "town", .. })
  expect session.answer(StepKey("job"), "nurse") fails :unfinished(StepKey { step: "town", .. })
  expect session.go_to_review() fails :unfinished(StepKey { step: "town", .. })
  expect session.finish() fails :unfinished(StepKey { step: "town", .. })
  expect session.go_to(StepKey("pet")) fails :not_on_route(_)
  expect place(session) == "town"
}

test "going back keeps the answers, and stops at the first step" {
  var session = three_steps()
  fill(edit session, ["Ann", "Leeds"])
  expect session.back() and session.current()?.answer() == "Leeds"
  expect session.back() and not session.back()
  expect place(session) == "name" and reachable(session) == "name town job"
  fill(edit session, ["Anne"])
  expect place(session) == "town"
}

test "a page that's submitted twice doesn't answer the next step" {
  var session = three_steps()
  session.answer(StepKey("name"), "Ann")
  session.answer(StepKey("name"), "Ann")
  expect place(session) == "town" and session.current()?.answer() is none
}

test "a form with no steps is ready to finish" {
  session = start([])
  expect place(session) == "review" and finished(session) == ""
}

test "two steps can't share an id" {
  expect start([plain("name"), plain("name")]) fails :duplicate_step("name")
}
