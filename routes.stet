// Works out the live route from a form and what has been entered. The route depends on nothing
// else, so it can't matter in which order the answers were given.
import ./answers { Answers, StepKey }
import ./conditions { Condition }
import ./forms { Form, Part, Section, Step }

// What was last entered for a step, whether or not that step is on the live route now.
pub data Entry<A: Owned + Copy + Equal> {
  answer: A?,  // This is none if the step was skipped.
  // Its dependencies' answers at the time. Keeping these, and not a flag, catches a change that's
  // made while the entry is set aside, and forgives one that's undone.
  based_on: Answers<A>,
}

pub type Status<A: Owned + Copy + Equal> =
  | unanswered
  | answered(A)
  | skipped
  // It was answered before these dependencies changed.
  | needs_confirmation(answer: A, changed: List<StepKey>)

// A step on the live route.
pub data Page<A: Owned + Copy + Equal> {
  key: StepKey,
  is_required: Bool,
  status: Status<A>,
  // The present answers to the steps that it depends on.
  dependencies: Answers<A>,
}

// The answer to fill the page in with.
pub fn Page.answer(self) -> A? {
  match @status {
    :answered(answer) | :needs_confirmation(answer, _) => answer
    :unanswered | :skipped => none
  }
}

pub fn Page.is_done(self) -> Bool { @status is :answered(_) | :skipped }

// Whether this page has to be dealt with before any later one can be reached.
pub fn Page.is_blocking(self) -> Bool {
  match @status {
    :unanswered => @is_required
    // Passing even an optional one would either keep a doubtful answer or lose it.
    :needs_confirmation(_, _) => true
    :answered(_) | :skipped => false
  }
}

pub data Route<A: Owned + Copy + Equal> { pages: List<Page<A>> = [] }

pub fn live_route<A: Owned + Copy + Equal>(
  form: Form<A>,
  entries: Map<StepKey, Entry<A>>,
) -> Route<A> {
  var walk = Walk<A> { entries }
  walk.visit_parts(form.parts)
  walk.route
}

// One pass through a form, from its first part to its last.
type Walk<A: Owned + Copy + Equal> {
  entries: read Map<StepKey, Entry<A>>,
  route: Route<A> = Route {},
  // Where each step is among the pages so far.
  found: Map<StepKey, Size> = Map(),
}

fn Walk.visit_parts(edit self, parts: [Part<A>]) {
  for part in parts {
    match part {
      :step(step) => @visit_step(step)
      :section(section) => @visit_section(section)
    }
  }
}

fn Walk.visit_step(edit self, step: Step<A>) {
  if not @holds(step.when) { return }

  key = StepKey(step.id)
  dependencies = @answers_to(step.depends_on)
  status = status_of(@entries.get(key), dependencies)
  @found[key] = @route.pages.size
  @route.pages.push(Page { key, is_required: step.is_required, status, dependencies })
}

fn Walk.visit_section(edit self, section: Section<A>) {
  if @holds(section.when) { @visit_parts(section.parts) }
}

fn Walk.holds(self, condition: Condition<A>) -> Bool {
  condition.holds(@answers_to(condition.reads()))
}

// This reads the pages and not the entries, so an answer that's set aside has no effect.
fn Walk.answers_to(self, ids: [Text]) -> Answers<A> {
  var by_key = Map<StepKey, A>()
  for id in ids {
    page = @route.pages[@found.get(StepKey(id)) else continue]
    if page.answer() is some(answer) { by_key[page.key] = answer }
  }

  Answers { by_key }
}

fn status_of<A: Owned + Copy + Equal>(
  entered: read Entry<A>?,
  dependencies: Answers<A>,
) -> Status<A> {
  entry = entered else return :unanswered
  changed = dependencies.changes_since(entry.based_on)

  // A step that was skipped is offered again once there may be a reason to answer it.
  answer = entry.answer else {
    return if changed.is_empty() { :skipped } else { :unanswered }
  }

  if changed.is_empty() { :answered(answer) } else { :needs_confirmation(answer, changed) }
}
