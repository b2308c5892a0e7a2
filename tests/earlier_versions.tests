// Opens what earlier versions of the package wrote.
import bytes
import json
import wizard { Answers, Form, PageRecord, StepKey, Wizard }
import ./support/ages { adult_of_17, age, ages_of, eligibility_of, expect_child_of_17_to_mark }
import ./support/application { application, expect_p1_to_be_erased }
import ./support/apps { App }
import ./support/helpers { finished, place, plain, reloaded, status }
import ./support/household { currency, household, rent }
import ./support/samples {
  before_basis_lists, before_changes, before_erasing, before_slot_lists, without_basis_lists,
}

test "a draft that has no lists takes those of the first form to repeat its step" {
  draft = before_slot_lists.draft()

  // It may be resumed first under a form that has no such step, or doesn't repeat it.
  first = each(ages_of("adults"), Form<Text>.new([]), Form.new([plain("age")]))
  var session = Wizard.resume(first, draft)
  session = reloaded(session, ages_of("adults"))
  expect finished(session) == "adults=1 children=1 age[1]=40"
  expect status(reloaded(session, ages_of("children")), "age[1]") == :unanswered
}

test "a draft from before changes were remembered opens with nothing to cancel" {
  draft = before_changes.draft()
  var session = Wizard.resume(Form.new(household()), draft)
  expect place(session) == "rent" and session.changes().is_empty()
  expect session.cancel() fails :nothing_to_cancel

  // The next answer begins one.
  session.answer(rent, "950")
  session.cancel()
  expect place(session) == "rent"
    and status(session, "rent") == :needs_confirmation("800", [StepKey("currency")])
}

test "a draft from before there was erasing can be erased" {
  draft = before_erasing.draft()
  expect json.encode(draft) == before_erasing.as_json
  expect_p1_to_be_erased(App.resume(Form.new(application()), draft))
}

test "an earlier draft opens with no mark, and gains one when its dependency moves" {
  draft = before_basis_lists.draft()
  expect without_basis_lists(adult_of_17().kept) == draft
  var app = App.resume(eligibility_of("adults"), draft)
  expect place(app.session()) == "review" and app.kept.draft() == adult_of_17().kept.draft()
  expect_child_of_17_to_mark(edit app)
}

test "an earlier draft that only has the adult's age means the adult, whichever form opens it" {
  first = each(eligibility_of("children"), Form<Text>.new([]))
  var app = App.resume(first, before_basis_lists.draft())
  expect_child_of_17_to_mark(edit app)
  app.change_form(eligibility_of("adults"))
  expect status(app.session(), "eligible") == :answered("yes")
}

test "an earlier draft that has both people's ages means those of the form that opens it" {
  var app = adult_of_17()
  expect_child_of_17_to_mark(edit app)
  (first, second) = each(("adults", "children"), ("children", "adults"))
  app = App.resume(eligibility_of(first), without_basis_lists(app.kept))
  expect status(app.session(), "eligible") == :answered("yes")
  app.change_form(eligibility_of(second))
  expect status(app.session(), "eligible") == :needs_confirmation("yes", [age])
}

test "an earlier draft means the adults while only some of the children have an age" {
  var app = App(eligibility_of("adults"), ["1 2", "1 2", "17", "18", "yes"])
  app.change_form(eligibility_of("children"))
  app.session().answer(age, "17")
  app = App.resume(eligibility_of("children"), without_basis_lists(app.kept))
  app.session().answer(StepKey("age", ["2"]), "18")
  expect status(app.session(), "eligible")
    == :needs_confirmation("yes", [age, StepKey("age", ["2"])])
}

// It would be taken for a blank page's.
test "a record from when it was just the dependencies can't be read" {
  earlier = Answers<Text> { by_key: each(Map(), Map.of_pairs([(currency, "GBP")])) }
  expect json.try_decode<PageRecord<Text>>(json.encode(earlier)) is none
  expect bytes.try_decode<PageRecord<Text>>(bytes.encode(earlier)) is none
}
