// Listing and cancelling a change, in an app that may save and resume between any two calls.
import bytes
import json
import wizard { Difference, Draft, Form, Step, StepKey, Wizard }
import ./apps { App }
import ./helpers { finished, place, plain, set_aside, status }
import ./household { currency, household, note, on_review, pay, people, rent, rents, told }

fn app_on_review() -> App { App.resume(Form.new(household()), on_review().draft()) }

test "the list follows a change of currency, and cancelling takes it all back" {
  var app = app_on_review()
  app.session().answer(currency, "EUR")
  app.session().answer(rent, "950")
  both = "currency changed from GBP to EUR, rent changed from 800 to 950"
  expect told(app.list()) == "{both}, pay[p1] reopened, pay[p2] reopened"
  app.session().confirm(pay("p1"))
  expect told(app.list()) == "{both}, pay[p2] reopened"

  app.session().cancel()
  expect place(app.kept) == "review" and app.kept.route() == on_review().route()
  expect app.list().is_empty()
  expect app.session().cancel() fails :nothing_to_cancel
}

test "the list is what the preview said, and a new person's pay goes with the change" {
  var app = app_on_review()
  preview = app.session().preview_answer(people, "p2 p3")
  expect app.kept.draft() == on_review().draft()
  app.session().answer(people, "p2 p3")
  expect app.list() == preview
  app.session().answer(pay("p3"), "500")
  expect place(app.kept) == "review"

  app.session().cancel()
  expect status(app.kept, "pay[p1]") == :answered("900") and set_aside(app.kept) == ""
  app.session().answer(people, "p1 p2 p3")
  expect status(app.kept, "pay[p3]") == :unanswered
}

test "only the last change is cancelled, and what was set aside gets its mark back" {
  var app = app_on_review()
  app.session().answer(rents, "no")
  app.session().answer(currency, "EUR")
  for person in ["p1", "p2"] { app.session().confirm(pay(person)) }
  app.session().answer(rents, "yes")
  app.session().answer(rent, "950")
  app.session().cancel()
  expect finished(app.kept) == "currency=EUR rents=no note=hi people=p1 p2 pay[p1]=900 pay[p2]=700"
  app.session().answer(rents, "yes")
  expect status(app.kept, "rent") == :needs_confirmation("800", [currency])
}

test "the last change can only be cancelled on the review, and outlasts a repeated answer" {
  var app = app_on_review()
  app.session().skip(note)
  expect place(app.kept) == "review"
  app.session().go_to(currency)
  expect app.list().is_empty()
  expect app.session().cancel() fails :nothing_to_cancel

  before = app.kept.draft()
  app.session().answer(currency, "GBP")
  expect place(app.kept) == "review" and told(app.list()) == "note changed from hi to blank"
  app.session().go_to(currency)
  expect app.kept.draft() == before
  app.session().go_to_review()
  app.session().cancel()
  expect status(app.kept, "note") == :answered("hi")
}

test "cancelling from a list that's out of date is refused, and puts a page out of date" {
  var app = app_on_review()
  app.session().answer(currency, "EUR")
  shown = app.list()
  in_euros = app.kept.route()[2].record()
  app.session().answer(rent, "950")
  before = app.kept.draft()
  expect app.session().cancel(shown) fails :list_out_of_date
  expect app.session().cancel([]) fails :list_out_of_date
  expect app.kept.draft() == before

  fresh = app.list()
  app.session().cancel(fresh)
  expect app.session().cancel(fresh) fails :nothing_to_cancel
  expect app.session().answer(rent, "950", in_euros) fails :out_of_date(_, changed)
    and changed == [currency]
}

test "a step that a later form adds isn't part of the change, and still has to be done" {
  var app = app_on_review()
  app.session().answer(currency, "EUR")
  var session = Wizard.resume(Form.new(household() + [plain("phone")]), app.session().draft())
  expect told(session.changes())
    == "currency changed from GBP to EUR, rent reopened, pay[p1] reopened, pay[p2] reopened"
  session.cancel()
  expect status(session, "currency") == :answered("GBP") and place(session) == "phone"
  expect session.finish() fails :unfinished(StepKey { step: "phone", .. })
}

test "a list and a draft tell a blank from an answer that's itself none" {
  form = Form<F64?>.new([:step(Step { id: "note", is_required: false })])
  nothing: F64? = none
  var session = Wizard.new(form)
  session.answer(note, nothing)
  session.skip(note)
  list = session.changes()
  expect list == [Difference<F64?> { key: note, kind: :changed, before: some(nothing) }]
  expect json.decode<List<Difference<F64?>>>(json.encode(list)) == list
  expect bytes.try_decode<List<Difference<F64?>>>(bytes.encode(list)) == list
  expect json.decode<Draft<F64?>>(json.encode(session.draft())) == session.draft()
  expect bytes.try_decode<Draft<F64?>>(bytes.encode(session.draft())) == session.draft()
}
