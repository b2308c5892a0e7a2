// Works out the live route from a form and what has been entered. The route depends on nothing
// else, so it can't matter in which order the answers were given.
import ./answers { Answers, StepKey }
import ./conditions { Condition }
import ./forms { Form, Part, Section, Step }

// What was last entered for a step, whether or not that step is on the live route now.
pub data Entry<A: Owned + Copy + Equal> {
  answer: A?,  // This is none if the step was skipped.
  // Its dependencies' answers at the time. Keeping these, and not a flag, catches a change that's
  // made while the entry is set aside, and forgives one that's undone.
  based_on: Answers<A>,
}

pub type Status<A: Owned + Copy + Equal> =
  | unanswered
  | answered(A)
  | skipped
  // It was answered before these dependencies changed.
  | needs_confirmation(answer: A, changed: List<StepKey>)

// A step on the live route.
pub data Page<A: Owned + Copy + Equal> {
  key: StepKey,
  is_required: Bool,
  status: Status<A>,
  // The present answers to the steps that it depends on.
  dependencies: Answers<A>,
}

// The answer to fill the page in with.
pub fn Page.answer(self) -> A? {
  match @status {
    :answered(answer) | :needs_confirmation(answer, _) => answer
    :unanswered | :skipped => none
  }
}

pub fn Page.is_done(self) -> Bool { @status is :answered(_) | :skipped }

// Whether this page has to be dealt with before any later one can be reached.
pub fn Page.is_blocking(self) -> Bool {
  match @status {
    :unanswered => @is_required
    // Passing even an optional one would either keep a doubtful answer or lose it.
    :needs_confirmation(_, _) => true
    :answered(_) | :skipped => false
  }
}

pub data Route<A: Owned + Copy + Equal> { pages: List<Page<A>> = [] }

pub fn live_route<A: Owned + Copy + Equal>(
  form: Form<A>,
  entries: Map<StepKey, Entry<A>>,
) -> Route<A> {
  var walk = Walk<A> { form, entries }
  walk.visit_parts(form.parts, Place {})
  walk.route
}

// One pass through a form, from its first part to its last.
type Walk<A: Owned + Copy + Equal> {
  form: read Form<A>,
  entries: read Map<StepKey, Entry<A>>,
  route: Route<A> = Route {},
  // The positions of the pages so far. pay[ann][acme] is also listed under pay[ann] and pay, so
  // that finding one item's answers doesn't mean searching every item's.
  found: Map<StepKey, List<Size>> = Map(),
}

// The lists that the enclosing sections repeat over, and the item that each has got to.
type Place { lists: List<Text> = [], items: List<Text> = [] } where lists.size == items.size

fn Place.inside(self, list: Text, item: Text) -> Place {
  Place { lists: @lists + [list], items: @items + [item] }
}

fn Place.item_of(self, list: Str) -> Text? { @items[try @lists.find(list)] }

fn Walk.visit_parts(edit self, parts: [Part<A>], place: Place) {
  for part in parts {
    match part {
      :step(step) => @visit_step(step, place)
      :section(section) => for inner in @places_in(section, place) {
        @visit_parts(section.parts, inner)
      }
    }
  }
}

// Gives a place for each time that a section's parts are to be visited.
fn Walk.places_in(self, section: Section<A>, place: Place) -> List<Place> {
  if not @holds(section.when, place) { return [] }
  list = section.for_each else return [place]
  answer = @answers_to([list], place).get(list) else return []
  @form.steps[list].item_ids(answer).map(item => place.inside(list, item))
}

fn Walk.visit_step(edit self, step: Step<A>, place: Place) {
  if not @holds(step.when, place) { return }

  key = StepKey(step.id, place.items)
  dependencies = @answers_to(step.depends_on, place)
  status = status_of(@entries.get(key), dependencies)
  for depth in 0..=key.items.size {
    @found.get_or_insert(StepKey(step.id, key.items[..depth]), []).push(@route.pages.size)
  }

  @route.pages.push(Page { key, is_required: step.is_required, status, dependencies })
}

fn Walk.holds(self, condition: Condition<A>, place: Place) -> Bool {
  condition.holds(@answers_to(condition.reads(), place))
}

// This reads the pages and not the entries, so an answer that's set aside has no effect.
fn Walk.answers_to(self, ids: [Text], place: Place) -> Answers<A> {
  var by_key = Map<StepKey, A>()
  for id in ids {
    for at in @resolve(id, place) {
      page = @route.pages[at]
      if page.answer() is some(answer) { by_key[page.key] = answer }
    }
  }

  Answers { by_key }
}

// Finds what a step's id means at a place: the same item of each list that the two share, and every
// item of the step's other lists.
fn Walk.resolve(self, id: Str, place: Place) -> List<Size> {
  wanted = @form.scopes[id].map(list => place.item_of(list))
  var prefix = StepKey(id)
  for item in wanted { prefix.items.push(item else break) }

  candidates = @found.get(prefix) else return []
  candidates.filter(at => fits(@route.pages[at].key.items, wanted))
}

fn fits(items: [Text], wanted: [Text?]) -> Bool {
  every depth, item in wanted { item is none or item == items[depth] }
}

fn status_of<A: Owned + Copy + Equal>(
  entered: read Entry<A>?,
  dependencies: Answers<A>,
) -> Status<A> {
  entry = entered else return :unanswered
  changed = dependencies.changes_since(entry.based_on)

  // A step that was skipped is offered again once there may be a reason to answer it.
  answer = entry.answer else {
    return if changed.is_empty() { :skipped } else { :unanswered }
  }

  if changed.is_empty() { :answered(answer) } else { :needs_confirmation(answer, changed) }
}
