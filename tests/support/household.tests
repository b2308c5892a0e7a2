// The form that the tests of previewing, listing and cancelling a change share.
import wizard { Answers, Difference, Part, Step, StepKey, Wizard }
import ./helpers { fill, list, plain, repeat, start }

pub const currency = StepKey("currency")
pub const rents = StepKey("rents")
pub const rent = StepKey("rent")
pub const note = StepKey("note")
pub const people = StepKey("people")

pub fn pay(person: Str) -> StepKey { StepKey("pay", [person]) }

pub fn not_negative(amount: Text, _: Answers<Text>) -> Text? {
  if amount.starts_with("-") { "it's negative" } else { none }
}

pub fn household() -> List<Part<Text>> {
  [
    plain("currency"),
    plain("rents"),
    :step(Step {
      id: "rent",
      when: :equals("rents", "yes"),
      depends_on: ["currency"],
      validate: not_negative,
    }),
    :step(Step { id: "note", is_required: false }),
    list("people"),
    repeat("people", [:step(Step { id: "pay", depends_on: ["currency"] })]),
  ]
}

pub fn on_review() -> Wizard<Text> {
  var session = start(household())
  fill(edit session, ["GBP", "yes", "800", "hi", "p1 p2", "900", "700"])
  session
}

pub fn told(differences: [Difference<Text>]) -> Text {
  differences
    .map(each => {
      before = each.before else "blank"
      after = each.after else "blank"
      match each.kind {
        :added | :reopened => "{each.key} {each.kind}"
        :removed => "{each.key} removed with {before}"
        :changed => "{each.key} changed from {before} to {after}"
      }
    })
    .join(", ")
}
