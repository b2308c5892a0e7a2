// Follows one form with a list inside a list through progress, a change, erasing and a later form.
import json
import wizard { Form, Part, Section, Step, StepKey, Wizard }
import ./support/apps { App }
import ./support/helpers { fill, list, place, plain, repeat, set_aside, status }
import ./support/household { told }

const total = StepKey("total")

fn jobs(person: Str) -> StepKey { StepKey("jobs", [person]) }
fn job_pay(person: Str, job: Str) -> StepKey { StepKey("pay", [person, job]) }

fn jobs_and_pay() -> List<Part<Text>> { [list("jobs"), repeat("jobs", [plain("pay")])] }

fn with_total(take for_each_person: List<Part<Text>>) -> Form<Text> {
  Form.new([
    list("people"),
    repeat("people", for_each_person),
    :step(Step { id: "total", depends_on: ["pay"] }),
  ])
}

fn filled_in(take form: Form<Text>) -> App {
  var app = App(form, ["p1 p2", "j1 j2", "900", "300", ""])
  if place(app.kept) == "total" { fill(edit app.kept, ["1200"]) }
  app
}

test "progress is an estimate until the last inner list is given" {
  var session = Wizard.new(with_total(jobs_and_pay())), printed = List<Text>()
  expect "{session.progress()}" == "0 of about 4"
  for answer in ["p1 p2", "j1 j2", "900", "300", "", "1200"] {
    fill(edit session, [answer])
    printed.push("{session.progress()}")
  }

  expect printed
    == ["1 of about 6", "2 of about 7", "3 of about 7", "4 of about 7", "5 of 6", "6 of 6"]
}

test "a total that's confirmed twice from one page isn't listed, and cancelling leaves no mark" {
  var app = filled_in(with_total(jobs_and_pay()))
  app.session().answer(job_pay("p1", "j1"), "950")
  tab = app.draw(total)
  expect app.send(tab, :confirm) is none
  once = app.kept.draft()
  expect app.send(tab, :confirm) is none
  expect app.kept.draft() == once and place(app.kept) == "review"
  expect told(app.session().changes()) == "pay[p1][j1] changed from 900 to 950"

  app.session().cancel()
  expect place(app.kept) == "review" and status(app.kept, "pay[p1][j1]") == :answered("900")
  expect app.kept.route().all(page => page.is_done())
}

test "once a job is erased, the total stays marked though the job and its pay are given again" {
  var app = filled_in(with_total(jobs_and_pay()))
  app.session().answer(jobs("p1"), "j1")
  expect status(app.kept, "total") == :needs_confirmation("1200", [job_pay("p1", "j2")])

  app.session().erase_taken_back()
  expect status(app.kept, "total") == :needs_confirmation("1200", [StepKey("pay")])
  saved = json.encode(app.kept.draft())
  expect not saved.contains("j2") and not saved.contains("300")

  app.session().answer(jobs("p1"), "j1 j2")
  expect place(app.kept) == "pay[p1][j2]" and status(app.kept, "pay[p1][j2]") == :unanswered
  app.session().answer(job_pay("p1", "j2"), "300")
  expect place(app.kept) == "total" and status(app.kept, "total") is :needs_confirmation("1200", _)
}

test "answering an added page doesn't put the list of changes out of date" {
  var app = filled_in(Form.new([list("people"), repeat("people", jobs_and_pay())]))
  app.session().answer(jobs("p2"), "j3 j4")
  shown = app.session().changes()
  app.session().answer(job_pay("p2", "j3"), "500")
  app.session().cancel(shown)
  expect place(app.kept) == "review" and set_aside(app.kept) == ""
}

test "answering an added page puts the list out of date if that reopens the total" {
  var app = filled_in(with_total(jobs_and_pay()))
  app.session().answer(jobs("p2"), "j3 j4")
  shown = app.session().changes()
  app.session().answer(job_pay("p2", "j3"), "500")
  expect app.session().cancel(shown) fails :list_out_of_date
  expect told(app.kept.changes()) == "{told(shown)}, total reopened"
}

// The later form only asks for someone's jobs once they've said that they work.
fn under_later_form() -> App {
  var app = filled_in(with_total(jobs_and_pay()))
  app.change_form(with_total([
    plain("works"),
    :section(Section { when: :equals("works", "yes"), parts: jobs_and_pay() }),
  ]))
  app
}

test "a branch that a later form leaves undecided comes back" {
  var app = under_later_form()
  app.session().answer(StepKey("works", ["p1"]), "yes")
  expect place(app.kept) == "works[p2]" and status(app.kept, "jobs[p1]") == :answered("j1 j2")
  expect status(app.kept, "pay[p1][j1]") == :answered("900")
  expect status(app.kept, "pay[p1][j2]") == :answered("300")
}

test "erasing drops a branch that a later form leaves undecided" {
  var app = under_later_form()
  app.session().erase_taken_back()
  app.session().answer(StepKey("works", ["p1"]), "yes")
  expect place(app.kept) == "jobs[p1]" and status(app.kept, "jobs[p1]") == :unanswered
}
