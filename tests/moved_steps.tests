// A later form moves a step to another list, whose items have the same ids.
import wizard { Form, Step, StepKey, Wizard }
import ./apps { App, Reply, Storage }
import ./helpers { fill, list, repeat, status }

const age = StepKey { step: "age", items: ["1"] }

fn ages_of(list_id: Str) -> Form<Text> {
  Form.new([
    list("adults"),
    list("children"),
    repeat(list_id, [:step(Step { id: "age" })]),
    :step(Step { id: "eligible", depends_on: ["age"] }),
  ])
}

fn app_after(take form: Form<Text>, answers: [Str]) -> App {
  var kept = Wizard.new(form)
  fill(edit kept, answers)
  App { storage: each(Storage.all), form, kept }
}

test "a reply about an adult isn't taken as a child's" {
  var app = app_after(ages_of("adults"), ["1", "1"])
  tab = app.draw(age)
  app.change_form(ages_of("children"))
  for reply in [Reply.answer("40"), :confirm, :skip] {
    expect app.send(tab, reply) == :out_of_date(age, [])
  }

  expect app.session().preview_answer(age, "40", tab.shown) fails :out_of_date(_, _)
  expect status(app.kept, "age[1]") == :unanswered

  app.change_form(ages_of("adults"))
  expect app.send(tab, :answer("40")) is none
}

test "a reply about an adult isn't a double click on a child's equal answer" {
  var app = app_after(ages_of("adults"), ["1", "1", "17"])
  tab = app.draw(age)
  app.change_form(ages_of("children"))
  app.set(age, "17")
  expect app.send(tab, each(Reply.answer("17"), :confirm)) == :out_of_date(age, [])
}

fn mileage(outer: Str, inner: Str) -> Form<Text> {
  miles = repeat(inner, [:step(Step { id: "miles" })])
  Form.new([list("cars"), list("people"), repeat(outer, [miles])])
}

test "a reply is refused once its lists are nested the other way round" {
  var app = app_after(mileage("cars", "people"), ["1", "1"])
  tab = app.draw(StepKey("miles", ["1", "1"]))
  app.change_form(mileage("people", "cars"))
  expect app.send(tab, :answer("9000")) == :out_of_date(tab.key, [])
}

test "a reply about an adult is off the route if no child has that id" {
  var app = app_after(ages_of("adults"), ["1", "2"])
  tab = app.draw(age)
  app.change_form(ages_of("children"))
  expect app.send(tab, :answer("40")) == :not_on_route(age)
}
