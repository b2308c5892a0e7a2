import wizard { Condition, Section, Step, StepKey, Wizard }
import ./support/helpers { fill, list, plain, repeat, start, words }

fn shown(session: Wizard<Text>) -> Text { "{session.progress()}, {session.progress().percent()}%" }

fn employment() -> Wizard<Text> {
  start([
    plain("country"),
    plain("works"),
    :section(Section {
      when: :equals("works", "yes"),
      parts: [plain("employer"), :step(Step { id: "pay", depends_on: ["country"] })],
    }),
  ])
}

test "progress allows for a branch until it's decided" {
  var session = employment()
  fill(edit session, ["UK"])
  expect shown(session) == "1 of up to 4, 25%" and session.progress().total == 2
  fill(edit session, ["yes"])
  expect shown(session) == "2 of 4, 50%"
}

test "answers that are set aside or need confirming aren't progress" {
  var session = employment()
  fill(edit session, ["UK", "yes", "Acme", "900"])
  expect shown(session) == "4 of 4, 100%"
  session.answer(StepKey("country"), "Peru")
  expect shown(session) == "3 of 4, 75%"
  session.answer(StepKey("works"), "no")
  expect shown(session) == "2 of 2, 100%"
}

test "the total is only an estimate until a list is given" {
  var session = start([
    list("people"),
    repeat("people", [plain("age")]),
    :step(Step { id: "childcare", when: :equals("age", "child") }),
  ])
  expect shown(session) == "0 of about 3, 0%"
  fill(edit session, ["ann bob cy", "adult", "adult"])
  expect shown(session) == "3 of up to 5, 60%"
  fill(edit session, ["adult"])
  expect shown(session) == "4 of 4, 100%"
}

test "a list that needs confirming reopens what its items had decided" {
  var session = start([
    plain("address"),
    :step(Step { id: "people", items: words, depends_on: ["address"] }),
    repeat("people", [plain("age")]),
    :step(Step { id: "childcare", when: :equals("age", "child") }),
  ])
  fill(edit session, ["Leeds", "ann", "adult"])
  session.answer(StepKey("address"), "York")
  expect shown(session) == "2 of about 4, 50%"
}

test "an answer that may yet leave the route doesn't rule anything out" {
  var session = start([
    plain("address"),
    :step(Step { id: "works", depends_on: ["address"] }),
    :step(Step { id: "pay", when: :equals("works", "yes") }),
    :step(Step { id: "benefits", when: :none_of([:answered("pay")]) }),
  ])
  fill(edit session, ["Leeds", "yes", "900"])
  session.answer(StepKey("address"), "York")
  expect shown(session) == "2 of up to 4, 50%"
}

// The progress when a is "yes", b is unanswered, and a third step has this condition.
fn shown_with(when: Condition<Text>) -> Text {
  var session = start([plain("a"), plain("b"), :step(Step { id: "c", when })])
  fill(edit session, ["yes"])
  shown(session)
}

test "one part can settle a condition while another is still open" {
  expect shown_with(:all_of([:equals("a", "no"), :answered("b")])) == "1 of 2, 50%"
  expect shown_with(:any_of([:equals("a", "yes"), :answered("b")])) == "1 of 3, 33%"
  expect shown_with(:none_of([:equals("a", "yes"), :answered("b")])) == "1 of 2, 50%"
  expect shown_with(:none_of([:equals("a", "no"), :answered("b")])) == "1 of up to 3, 33%"
}

test "one step left in a long form isn't rounded up to 100%" {
  var session = start(List.filled_by(300, number => plain("step {number}")))
  for _ in 0..299 { fill(edit session, ["yes"]) }
  expect shown(session) == "299 of 300, 99%"
}

expect shown(start([])) == "0 of 0, 100%"
