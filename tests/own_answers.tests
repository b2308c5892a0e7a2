// Replies from a page whose own answer has changed since it was drawn.
import bytes
import json
import wizard { Draft, Form, PageRecord, Step, StepKey, Wizard }
import ./support/apps { App, Reply, Tab }
import ./support/helpers { list, place, plain, repeat, status }
import ./support/household { currency, note, people, rent }

fn name(person: Str) -> StepKey { StepKey("name", [person]) }

fn tenancy() -> Form<Text> {
  Form.new([
    plain("currency"),
    :step(Step { id: "rent", depends_on: ["currency"] }),
    :step(Step { id: "note", is_required: false }),
    list("people"),
    repeat("people", [plain("name")]),
  ])
}

fn on_review() -> App { App(tenancy(), ["GBP", "800", "secret", "p1", "Ann"]) }

test "a page that said 950 euros can't confirm 800" {
  var app = on_review()
  app.session().answer(currency, "EUR")
  app.session().answer(rent, "950")
  tab = app.draw(rent)
  app.session().cancel()
  app.session().answer(currency, "EUR")
  expect app.send(tab, :confirm) == :out_of_date(rent, [rent])
  expect status(app.kept, "rent") == :needs_confirmation("800", [currency])
  expect app.send(app.draw(rent), :confirm) is none
}

test "a blank page can't replace or erase the answer that was given since, but can repeat it" {
  var app = App(tenancy(), ["GBP", "800"])
  blank = app.draw(note)
  for _ in 0..2 { expect app.send(blank, :answer("secret")) is none }
  for reply in [Reply.answer("other"), :skip, :confirm] {
    expect app.send(blank, reply) == :out_of_date(note, [note])
  }

  expect app.session().preview_skip(note, blank.shown) fails :out_of_date(_, _)
  expect app.session().preview_answer(note, "other", blank.shown) fails :out_of_date(_, _)
  expect app.session().preview_answer(note, "secret", blank.shown).is_empty()
  expect status(app.kept, "note") == :answered("secret")

  filled = app.draw(note)
  for _ in 0..2 { expect app.send(filled, :skip) is none }
  expect app.send(filled, :confirm) == :out_of_date(note, [note])
  expect app.send(filled, :answer("secret")) == :out_of_date(note, [note])
}

test "an old list of people doesn't drop someone who was added since" {
  var app = on_review()
  tab = app.draw(people)
  app.session().answer(people, "p1 p2")
  app.session().answer(name("p2"), "Bob")
  expect app.send(tab, :answer("p1 p3")) == :out_of_date(people, [people])
  expect status(app.kept, "name[p2]") == :answered("Bob")

  app.session().answer(people, "p1")
  expect app.send(tab, :answer("p1 p3")) is none
  expect place(app.kept) == "name[p3]"
}

test "unanswered and skipped are the same blank" {
  var app = App(tenancy(), ["GBP", "800"])
  tab = app.draw(note)
  app.session().skip(note)
  expect app.send(tab, :confirm) == :nothing_to_confirm(note)
  expect app.send(tab, :answer("secret")) is none
}

test "giving the answer that a page has now is still refused if a dependency has changed" {
  var app = App(tenancy(), ["GBP"])
  tab = app.draw(rent)
  app.session().answer(currency, "EUR")
  app.session().answer(rent, "950")
  expect app.send(tab, :answer("950")) == :out_of_date(rent, [currency])
  expect app.send(tab, :answer("800")) == :out_of_date(rent, [currency, rent])
}

test "with no record, a page's own answer isn't checked" {
  var app = on_review()
  expect app.send(Tab { key: note, shown: none }, each(Reply.answer("other"), :confirm, :skip))
    is none
}

test "a record tells an app's own none from a blank" {
  var session = Wizard.new(Form<Int?>.new([:step(Step { id: "note", is_required: false })]))
  blank = session.route()[0].record()
  session.answer(note, none)
  filled = session.route()[0].record()
  expect json.decode<PageRecord<Int?>>(json.encode(filled)) == filled
  expect bytes.try_decode<PageRecord<Int?>>(bytes.encode(filled)) == filled
  expect session.skip(note, json.decode<PageRecord<Int?>>(json.encode(blank))) fails :out_of_date(
    _, _,
  )
}

test "a NaN from a draft can be replaced from the page that shows it" {
  form = Form<F64>.new([:step(Step { id: "rent" })])
  var session = Wizard.new(form)
  session.answer(rent, 900.5)
  saved = json.encode(session.draft()).replace("900.5", `"NaN"`)
  session = Wizard.resume(form, json.decode<Draft<F64>>(saved))
  shown = session.route()[0].record()
  expect session.confirm(rent, shown) fails :invalid(_, _)
  session.answer(rent, 800.0, shown)
  expect session.answer(rent, 950.0, shown) fails :out_of_date(_, _)
}
