import wizard { Step, StepKey, Wizard }
import ./support/helpers { fill, finished, place, plain, reachable, start, status }

fn at_phone() -> Wizard<Text> {
  var session = start([
    plain("country"),
    :step(Step { id: "phone", is_required: false, depends_on: ["country"] }),
    :step(Step { id: "address", when: :none_of([:answered("phone")]) }),
    plain("signature"),
  ])
  fill(edit session, ["UK"])
  session
}

test "only an optional step can be skipped" {
  var session = at_phone()
  session.skip(StepKey("phone"))
  expect place(session) == "address"
  expect session.skip(StepKey("address")) fails :not_optional(_)
  fill(edit session, ["Leeds", "Ann"])
  expect finished(session) == "country=UK address=Leeds signature=Ann"
}

test "an optional step can be jumped over, but not a required one that takes its place" {
  var session = at_phone()
  expect reachable(session) == "country phone address"
  if each(true, false) {
    session.go_to(StepKey("address"))
  } else {
    session.answer(StepKey("address"), "Leeds")
  }

  expect status(session, "phone") == :skipped
}

test "a skipped step is offered again when its dependency changes" {
  var session = at_phone()
  session.skip(StepKey("phone"))
  session.answer(StepKey("country"), "Peru")
  expect status(session, "phone") == :unanswered
}

test "an optional answer that needs confirming can be skipped, but not jumped over" {
  var session = at_phone()
  fill(edit session, ["0113", "Ann"])
  session.answer(StepKey("country"), "Peru")
  expect session.go_to_review() fails :unfinished(StepKey { step: "phone", .. })
  session.skip(StepKey("phone"))
  fill(edit session, ["Lima"])
  expect finished(session) == "country=Peru address=Lima signature=Ann"
}

test "a skip comes back with its branch, but isn't listed as an answer that's set aside" {
  var session = start([
    plain("works"),
    :step(Step { id: "fax", when: :equals("works", "yes"), is_required: false }),
  ])
  fill(edit session, ["yes"])
  session.skip(StepKey("fax"))
  session.answer(StepKey("works"), "no")
  expect session.set_aside().is_empty()
  session.answer(StepKey("works"), "yes")
  expect status(session, "fax") == :skipped
}
