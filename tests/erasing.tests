// Erasing what has been taken back, in an app that may save and resume between any two calls.
import json
import wizard { Form, Step, StepKey, Wizard }
import ./support/application { application, expect_p1_to_be_erased, traces }
import ./support/apps { App }
import ./support/helpers { fill, place, set_aside, status }
import ./support/household { currency, note, pay, people, rent, rents }

fn on_review() -> App {
  var app = App(Form.new(application()), ["GBP", "yes", "800"])
  app.kept.skip(StepKey("landlord"))
  fill(edit app.kept, ["secret", "p1 p2", "Ann", "900", "Bob", "700"])
  app
}

test "a removed person's answers are erased, and don't come back with their id" {
  var app = on_review()
  app.session().answer(people, "p2")
  expect_p1_to_be_erased(app)
}

test "a closed branch's answer and skip are erased, with what they were based on" {
  var app = on_review()
  app.session().answer(rents, "no")
  app.session().answer(currency, "EUR")
  for person in ["p1", "p2"] { app.session().confirm(pay(person)) }
  app.session().erase_taken_back()
  expect traces(app.kept, "800 GBP") == ""

  app.session().answer(rents, "yes")
  expect place(app.kept) == "rent"
  expect status(app.kept, "rent") == :unanswered and status(app.kept, "landlord") == :unanswered
}

test "an answer that a skip overwrote is erased, and erasing again does nothing more" {
  var app = on_review()
  app.session().skip(note)
  app.session().erase_taken_back()
  expect place(app.kept) == "review" and status(app.kept, "note") == :skipped
  expect traces(app.kept, "secret") == "" and app.session().changes().is_empty()
  expect app.session().cancel() fails :nothing_to_cancel

  once = json.encode(app.kept.draft())
  app.session().erase_taken_back()
  expect json.encode(app.kept.draft()) == once
}

test "erasing forgets a change that's under way, and the next one can be cancelled" {
  var app = on_review()
  app.session().answer(people, "p2 p3")
  app.session().erase_taken_back()
  expect place(app.session()) == "name[p3]" and not app.kept.can_cancel()
  expect app.session().cancel() fails :nothing_to_cancel

  app.session().answer(StepKey("name", ["p3"]), "Cy")
  app.session().cancel()
  expect status(app.session(), "people") == :answered("p2 p3")
  expect place(app.kept) == "name[p3]" and status(app.kept, "name[p3]") == :unanswered
  expect traces(app.kept, "Ann Cy") == ""
}

test "back still retraces a change that erasing has forgotten" {
  var app = on_review()
  app.session().answer(people, "p2 p3")
  app.session().erase_taken_back()
  expect app.session().back() and place(app.kept) == "people"
}

test "answers can be erased before the review has been seen" {
  var app = App(Form.new(application()))
  fill(edit app.session(), ["GBP", "yes", "800"])
  app.session().answer(rents, "no")
  app.session().erase_taken_back()
  expect place(app.kept) == "note" and set_aside(app.kept) == ""
  app.session().answer(rents, "yes")
  expect status(app.kept, "rent") == :unanswered
}

test "the answer to a step that a later form dropped is erased" {
  app = on_review()
  without_note = application().filter(part => part is not :step(Step { id: "note", .. }))
  var session = Wizard.resume(Form.new(without_note), app.kept.draft())
  session.erase_taken_back()
  expect traces(session, "secret") == ""

  session = Wizard.resume(app.form, session.draft())
  expect place(session) == "note" and status(session, "note") == :unanswered
  expect session.route().filter(page => page.key != note)
    == app.kept.route().filter(page => page.key != note)
}

test "a marked answer loses the earlier value, and keeps its mark until it's confirmed" {
  var app = on_review()
  first = app.kept.draft()
  app.session().answer(currency, "EUR")
  marked = copy app.kept.route()
  app.session().erase_taken_back()
  expect traces(app.kept, "GBP") == "" and app.session().route() == marked
  expect place(app.kept) == "rent" and not app.kept.can_finish()

  // Nothing is left to say that the rent was in pounds.
  app.session().answer(currency, "GBP")
  expect status(app.session(), "rent") == :needs_confirmation("800", [currency])
  for key in [rent, pay("p1"), pay("p2")] { app.session().confirm(key) }
  app.session().erase_taken_back()
  expect app.kept.draft() == first
}

test "cancelling a later change puts the mark back, but not the earlier value" {
  var app = on_review()
  app.session().answer(currency, "EUR")
  app.session().erase_taken_back()
  app.session().confirm(rent)
  app.session().cancel()
  expect status(app.session(), "rent") == :needs_confirmation("800", [currency])
  expect place(app.kept) == "rent" and traces(app.kept, "GBP") == ""
}

// The form has one more step, which is optional.
fn with_total(take depends_on: List<Text>) -> App {
  var app = on_review()
  app.form = Form.new(application() + [:step(Step { id: "total", depends_on, is_required: false })])
  app.kept = Wizard.resume(app.form, app.kept.draft())
  app
}

test "an answer that was based on a removed person's is still marked, and doesn't name them" {
  var app = with_total(["name", "pay"])
  app.session().answer(StepKey("total"), "1600")
  app.session().answer(people, "p2")
  for _ in 0..2 {
    app.session().erase_taken_back()
    expect traces(app.kept, "Ann 900 p1") == "" and place(app.session()) == "total"
    expect status(app.kept, "total")
      == :needs_confirmation("1600", [StepKey("name"), StepKey("pay")])
  }

  expect app.session().finish() fails :unfinished(StepKey { step: "total", .. })
}

test "a mark that outlasts one erasing loses a person's id in the next" {
  var app = with_total(["pay"])
  app.session().answer(StepKey("total"), "1600")
  app.session().answer(pay("p1"), "950")
  app.session().erase_taken_back()
  expect status(app.session(), "total") == :needs_confirmation("1600", [pay("p1")])

  app.session().answer(people, "")
  app.session().erase_taken_back()
  expect status(app.session(), "total") == :needs_confirmation("1600", [StepKey("pay")])
  expect traces(app.kept, "p1 p2 900 950 700") == ""
}

test "an answer isn't taken as based on a blank, once what it was based on is erased" {
  var app = with_total(["note"])
  app.session().answer(StepKey("total"), "1600")
  app.session().answer(note, "other")
  app.session().erase_taken_back()
  app.session().skip(note)
  expect status(app.session(), "total") == :needs_confirmation("1600", [note])
}

test "a skipped step that's offered again loses the earlier value, and is still offered" {
  var app = with_total(["note"])
  app.session().skip(StepKey("total"))
  app.session().skip(note)
  app.session().erase_taken_back()
  expect traces(app.kept, "secret") == "" and place(app.session()) == "total"
  expect status(app.kept, "total") == :unanswered
}

test "a mark with no earlier value behind it still goes when the change is undone" {
  var app = with_total(["landlord"])
  app.session().answer(StepKey("total"), "1600")
  app.session().answer(StepKey("landlord"), "Lee")
  app.session().erase_taken_back()
  app.session().skip(StepKey("landlord"))
  expect status(app.session(), "total") == :answered("1600")
}
