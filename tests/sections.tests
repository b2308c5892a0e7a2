import wizard { Answers, Step, StepKey, Wizard }
import ./support/helpers {
  fill, finished, list, place, plain, repeat, route, set_aside, start, status,
}

fn household() -> Wizard<Text> {
  var session = start([
    list("people"),
    repeat("people", [plain("age")]),
    :step(Step { id: "childcare", when: :equals("age", "child") }),
    repeat("people", [:step(Step { id: "income", depends_on: ["age"] })]),
    :step(Step { id: "total", depends_on: ["income"] }),
  ])
  fill(edit session, ["ann bob", "adult", "child", "nursery", "900", "5", "905"])
  session
}

test "a section repeats for each item" {
  session = household()
  expect route(session) == "people age[ann] age[bob] childcare income[ann] income[bob] total"
  result = session.finish()
  expect result.get("income", ["bob"]) == "5" and result.get("income", ["cy"]) is none
  expect result.all("income") == ["900", "5"] and result.get("income") == "900"
}

test "removing a person sets aside their answers and nobody else's" {
  var session = household()
  session.answer(StepKey("people"), "bob")
  expect set_aside(session) == "age[ann] income[ann]"
  expect status(session, "total") == :needs_confirmation("905", [StepKey("income", ["ann"])])
  fill(edit session, ["5"])
  expect finished(session) == "people=bob age[bob]=child childcare=nursery income[bob]=5 total=5"
}

test "a person who's put back, anywhere in the list, has their answers again" {
  var session = household()
  session.answer(StepKey("people"), "ann")
  expect set_aside(session) == "age[bob] childcare income[bob]"
  session.answer(StepKey("people"), "bob ann")
  expect place(session) == "review" and session.finish().all("income") == ["5", "900"]
}

test "a change to one person only affects that person's steps" {
  var session = household()
  session.answer(StepKey("age", ["ann"]), "retired")
  expect place(session) == "income[ann]"
  session.confirm(StepKey("income", ["ann"]))
  expect place(session) == "review"
}

fn is_first_name(name: Text, given: Answers<Text>) -> Text? {
  if given.get("name") == name { none } else { "the first person has to sign" }
}

test "reordering a list can make an answer invalid, if its validator goes by the order" {
  var session = start([
    list("people"),
    repeat("people", [plain("name")]),
    :step(Step { id: "signature", depends_on: ["name"], validate: is_first_name }),
  ])
  fill(edit session, ["1 2", "Ann", "Bob", "Ann"])
  session.answer(StepKey("people"), "2 1")
  expect place(session) == "signature"
  expect status(session, "signature") == :invalid("Ann", "the first person has to sign")
}

test "a list may be empty, but can't have an id twice" {
  var session = household()
  expect session.answer(StepKey("people"), "ann bob ann") fails :invalid(_, `it lists "ann" twice`)
  session.answer(StepKey("people"), "")
  expect route(session) == "people total"
}

test "sections nest" {
  var session = start([
    list("people"),
    repeat("people", [
      list("jobs"),
      repeat("jobs", [plain("pay")]),
      :step(Step { id: "tax", depends_on: ["pay"] }),
    ]),
  ])
  fill(edit session, ["ann bob", "acme cafe", "1", "2", "3", "acme", "4", "5"])
  expect session.finish().all("pay", ["ann"]) == ["1", "2"]
  session.answer(StepKey("pay", ["ann", "acme"]), "6")
  expect place(session) == "tax[ann]" and status(session, "tax[bob]") == :answered("5")
  expect status(session, "pay[bob][acme]") == :answered("4")
}

test "an id means the same person's answer however the sections are nested" {
  var session = start([
    list("people"),
    repeat("people", [plain("drives")]),
    list("cars"),
    repeat("cars", [
      repeat("people", [:step(Step { id: "miles", when: :equals("drives", "yes") })]),
    ]),
    repeat("people", [:step(Step { id: "fuel", when: :answered("miles") })]),
  ])
  fill(edit session, ["ann bob", "no", "yes", "van mini", "10", "20", "30"])
  expect finished(session)
    .ends_with("cars=van mini miles[van][bob]=10 miles[mini][bob]=20 fuel[bob]=30")
}

test "two lists can use the same ids without their items being confused" {
  var session = start([
    list("adults"),
    list("children"),
    repeat("adults", [plain("pay")]),
    repeat("children", [:step(Step { id: "allowance", depends_on: ["pay"] })]),
  ])
  fill(edit session, ["1 2", "1", "900", "800", "5"])
  session.answer(StepKey("pay", ["2"]), "700")
  expect status(session, "allowance[1]") == :needs_confirmation("5", [StepKey("pay", ["2"])])
}

test "keys that print alike don't share an answer" {
  var session = start([list("people"), plain("age[ann]"), repeat("people", [plain("age")])])
  fill(edit session, ["ann", "30"])
  expect session.current()?.key == StepKey("age", ["ann"]) and session.current()?.answer() is none
}

fn comma_separated(answer: Text) -> List<Text> { answer.split(',').map(id => "{id}") }

// The forecast counts an item with an empty id, in place of those that are to come.
test "an item's id may be empty" {
  var session =
    start([:step(Step { id: "people", items: comma_separated }), repeat("people", [plain("age")])])
  fill(edit session, [",bob", "30", "9"])
  expect finished(session) == "people=,bob age[]=30 age[bob]=9"
}

test "a section needs one earlier list to repeat over" {
  expect start([repeat("people", []), list("people")]) fails :not_declared_earlier("people")
  expect start([plain("name"), repeat("name", [])]) fails :not_a_list("name")
  expect start([
    list("people"),
    repeat("people", [repeat("people", [])]),
  ]) fails :list_inside_itself("people")
  expect start([
    list("people"),
    repeat("people", [list("jobs")]),
    repeat("jobs", []),
  ]) fails :list_out_of_scope("jobs")
}
