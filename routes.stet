// Works out the live route from a form and what has been entered. The route depends on nothing
// else, so it can't matter in which order the answers were given.
import ./answers { StepKey }
import ./forms { Form, Part, Step }

// What was last entered for a step, whether or not that step is on the live route now.
pub data Entry<A: Owned + Copy + Equal> { answer: A }

pub type Status<A: Owned + Copy + Equal> = unanswered | answered(A)

// A step on the live route.
pub data Page<A: Owned + Copy + Equal> { key: StepKey, status: Status<A> }

// The answer to fill the page in with.
pub fn Page.answer(self) -> A? {
  match @status {
    :answered(answer) => answer
    :unanswered => none
  }
}

pub fn Page.is_done(self) -> Bool { @status is :answered(_) }

// Whether this page has to be dealt with before any later one can be reached.
pub fn Page.is_blocking(self) -> Bool {
  match @status {
    :unanswered => true
    :answered(_) => false
  }
}

pub data Route<A: Owned + Copy + Equal> { pages: List<Page<A>> = [] }

pub fn live_route<A: Owned + Copy + Equal>(
  form: Form<A>,
  entries: Map<StepKey, Entry<A>>,
) -> Route<A> {
  var route = Route<A> {}
  for part in form.parts {
    match part {
      :step(step) => route.pages.push(page_for(step, StepKey(step.id), entries))
    }
  }

  route
}

fn page_for<A: Owned + Copy + Equal>(
  step: Step<A>,
  take key: StepKey,
  entries: Map<StepKey, Entry<A>>,
) -> Page<A> {
  status: Status<A> = if entries.get(key) is some(entry) {
    :answered(entry.answer)
  } else {
    :unanswered
  }

  Page { key, status }
}
