// The form that the tests of erasing and of earlier drafts share.
import json
import wizard { Part, Section, Step, Wizard }
import ./apps { App }
import ./helpers { finished, list, place, plain, repeat, set_aside, status }
import ./household { people }

pub fn application() -> List<Part<Text>> {
  [
    plain("currency"),
    plain("rents"),
    :section(Section {
      when: :equals("rents", "yes"),
      parts: [
        :step(Step { id: "rent", depends_on: ["currency"] }),
        :step(Step { id: "landlord", is_required: false }),
      ],
    }),
    :step(Step { id: "note", is_required: false }),
    list("people"),
    repeat("people", [plain("name"), :step(Step { id: "pay", depends_on: ["currency"] })]),
  ]
}

// Those of the words that are anywhere in the draft's JSON.
pub fn traces(session: Wizard<Text>, words: Str) -> Text {
  saved = json.encode(session.draft())
  words.words().filter(word => saved.contains(word)).join(" ")
}

pub fn expect_p1_to_be_erased(take app: App) {
  result = finished(app.kept)
  expect place(app.kept) == "review" and traces(app.kept, "Ann 900 p1") == "Ann 900 p1"

  app.session().erase_taken_back()
  expect place(app.session()) == "review" and set_aside(app.kept) == ""
  expect finished(app.kept) == result and traces(app.kept, "Ann 900 p1") == ""
  app.session().answer(people, "p1 p2")
  expect status(app.kept, "name[p1]") == :unanswered and status(app.kept, "pay[p1]") == :unanswered
}
