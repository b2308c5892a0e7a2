// The form that the tests of moved steps and of earlier drafts share. One version asks each adult's
// age, and another each child's.
import wizard { Form, Part, Step, StepKey }
import ./apps { App }
import ./helpers { list, place, plain, repeat, status }

pub const age = StepKey { step: "age", items: ["1"] }
pub const eligible = StepKey("eligible")

pub fn ages_of(list_id: Str, then: [Part<Text>] = []) -> Form<Text> {
  Form.new([list("adults"), list("children"), repeat(list_id, [plain("age")])] + then)
}

pub fn eligibility_of(list_id: Str) -> Form<Text> {
  ages_of(list_id, then: [:step(Step { id: "eligible", depends_on: ["age"] })])
}

pub fn adult_of_17() -> App { App(eligibility_of("adults"), ["1", "1", "17", "yes"]) }

// The later form asks for the child's age, which is the same as the adult's.
pub fn expect_child_of_17_to_mark(edit app: App) {
  app.change_form(eligibility_of("children"))
  app.session().answer(age, "17")
  expect place(app.session()) == "eligible"
  expect status(app.kept, "eligible") == :needs_confirmation("yes", [age])
  expect app.session().finish() fails :unfinished(key) and key == eligible
}
