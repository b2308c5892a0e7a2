// Replies that come from a page that was drawn earlier, as in an old tab.
import wizard { Form, Step, StepKey, Wizard }
import ./support/apps { App, Reply, Storage, Tab }
import ./support/helpers { fill, list, plain, repeat, start, status }
import ./support/household { currency, not_negative, note, pay, people }

test "an amount that was typed in pounds isn't sent in as euros" {
  var session = start([plain("currency"), :step(Step { id: "pay", depends_on: ["currency"] })])
  fill(edit session, ["GBP"])
  in_pounds = session.route()[1]
  session.answer(StepKey("currency"), "EUR")
  expect session.answer(in_pounds.key, "900", in_pounds.record()) fails :out_of_date(_, _)
  expect not session.can_finish()
}

const total = StepKey("total")

fn payroll() -> Form<Text> {
  Form.new([
    plain("currency"),
    list("people"),
    repeat("people", [:step(Step { id: "pay", depends_on: ["currency"], validate: not_negative })]),
    :step(Step { id: "total", depends_on: ["pay"] }),
    :step(Step { id: "note", depends_on: ["currency"], is_required: false }),
  ])
}

// Answers GBP, p1 and p2, and then the pages that follow.
fn payroll_after(amounts: [Str]) -> App {
  var app = App(payroll(), ["GBP", "p1 p2"])
  fill(edit app.kept, amounts)
  app
}

test "any reply from a page that's out of date is refused as that, until it's drawn again" {
  var app = payroll_after([])
  tab = app.draw(pay("p1"))
  app.set(currency, "EUR")
  for reply in [Reply.answer("900"), :answer("-5"), :confirm, :skip] {
    expect app.send(tab, reply) == :out_of_date(pay("p1"), [currency])
  }

  expect app.send(app.draw(pay("p1")), :answer("-5")) == :invalid(pay("p1"), "it's negative")
  expect app.send(app.draw(pay("p1")), :answer("900")) is none
  expect status(app.kept, "pay[p1]") == :answered("900")
}

test "a change that was undone doesn't count" {
  var app = payroll_after([])
  tab = app.draw(pay("p1"))
  app.set(currency, "EUR")
  app.set(currency, "GBP")
  expect app.send(tab, :answer("900")) is none
  expect app.send(tab, :answer("950")) == :out_of_date(pay("p1"), [pay("p1")])
  expect status(app.kept, "pay[p1]") == :answered("900")
}

test "a marked answer can't be confirmed under a currency that wasn't shown" {
  var app = payroll_after(["900"])
  app.set(currency, "EUR")
  tab = app.draw(pay("p1"))
  app.set(currency, "USD")
  expect app.send(tab, :confirm) == :out_of_date(pay("p1"), [currency])
  expect status(app.kept, "pay[p1]") == :needs_confirmation("900", [currency])
}

test "the order of a repeated step's answers doesn't count" {
  var app = payroll_after(["900", "800"])
  tab = app.draw(total)
  app.set(people, "p2 p1")
  expect app.send(tab, :answer("1700")) is none
}

test "a dependency that's lost counts, and is the only one that's named" {
  var app = payroll_after(["900", "800"])
  tab = app.draw(total)
  app.set(people, "p1")
  expect app.send(tab, :answer("1700")) == :out_of_date(total, [pay("p2")])
}

test "a dependency that's gained counts, once it's no longer in the way" {
  var app = payroll_after(["900", "800"])
  tab = app.draw(total)
  app.set(people, "p1 p2 p3")
  expect app.send(tab, :answer("1700")) == :unfinished(pay("p3"))
  app.set(pay("p3"), "700")
  expect app.send(tab, :answer("1700")) == :out_of_date(total, [pay("p3")])
  app.set(people, "p1 p2")
  expect app.send(tab, :answer("1700")) is none
}

test "a skip from a page that's out of date is refused, unless it has no record" {
  var app = payroll_after(["900", "800", "1700"])
  tab = app.draw(note)
  app.set(currency, "EUR")
  for person in ["p1", "p2"] { expect app.send(app.draw(pay(person)), :confirm) is none }
  expect app.send(tab, :skip) == :out_of_date(note, [currency])
  expect app.send(Tab { key: note, shown: none }, :skip) is none
  expect status(app.kept, "note") == :skipped
}

test "a page that's off the route or can't be reached is refused as that first" {
  var app = payroll_after(["900"])
  tab = app.draw(pay("p2"))
  app.set(currency, "EUR")
  reply = each(Reply.answer("800"), :confirm, :skip)
  expect app.send(tab, reply) == :unfinished(pay("p1"))
  app.set(people, "p1")
  expect app.send(tab, reply) == :not_on_route(pay("p2"))
}

test "a page that depends on nothing is only out of date by its own answer" {
  var app = payroll_after([])
  tab = app.draw(people)
  app.set(currency, "EUR")
  app.set(people, "p3")
  expect app.send(tab, :answer("p1")) == :out_of_date(people, [people])
  app.set(people, "p1 p2")
  expect app.send(tab, :answer("p1")) is none
}

test "one person's record doesn't do for another's page" {
  var app = payroll_after(["900"])
  tab = Tab { key: pay("p2"), shown: app.draw(pay("p1")).shown }
  expect app.send(tab, :answer("900")) == :out_of_date(pay("p2"), [])
}

test "a page is out of date if a later form adds or drops one of its dependencies" {
  with_currency =
    Form.new([plain("currency"), :step(Step { id: "total", depends_on: ["currency"] })])
  without = Form.new([plain("currency"), plain("total")])
  (earlier, later) = each((with_currency, without), (without, with_currency))
  var session = Wizard.new(earlier)
  fill(edit session, ["GBP"])
  shown = session.route()[1].record()
  session = Wizard.resume(later, session.draft())
  expect session.answer(total, "900", shown) fails :out_of_date(_, changed)
    and changed == [currency]
}

test "a record of floats or blanks reads back as what was shown" {
  var session = Wizard.new(Form<F64?>.new([
    :step(Step { id: "rate" }),
    :step(Step { id: "total", depends_on: ["rate"] }),
  ]))
  rates: List<F64?> = [none, 0.1 + 0.2, -0.0, 5e-324, F64.max_value(), F64.infinity()]
  session.answer(StepKey("rate"), rates[each(0..rates.size)])
  shown = each(Storage.as_json, :as_bytes).round_trip(session.route()[1].record())
  session.answer(total, 900.0, shown)
  session.answer(StepKey("rate"), 2.0)
  expect session.confirm(total, shown) fails :out_of_date(_, _)
}
