// Works out the live route from a form and what has been entered. The route depends on nothing
// else, so it can't matter in which order the answers were given.
import ./answers { Answers, Given, StepKey }
import ./conditions { Condition, Verdict, all_of, certain }
import ./forms { Form, Part, Section, Step }
import ./progress { Outlook }
import ./visits { Visit, Visits }

// What was last entered for a step, whether or not that step is on the live route now.
pub data Entry<A: Owned + Copy + Equal> {
  answer: A?,  // This is none if the step was skipped.
  // Its dependencies' answers at the time. Keeping these, and not a flag, catches a change that's
  // made while the entry is set aside, and forgives one that's undone.
  based_on: Answers<A>,
}

pub spec fn answer_in<A: Owned + Copy + Equal>(
  entries: Map<StepKey, Entry<A>>,
  key: StepKey,
) -> A? {
  entries.get(key)?.answer
}

pub type Status<A: Owned + Copy + Equal> =
  | unanswered
  | answered(A)
  | skipped
  // It was answered before these dependencies changed.
  | needs_confirmation(answer: A, changed: List<StepKey>)
  // The answer came from a draft, and the form no longer takes it.
  | invalid(answer: A, reason: Text)

// A step on the live route.
pub data Page<A: Owned + Copy + Equal> {
  key: StepKey,
  is_required: Bool,
  status: Status<A>,
  // The present answers to the steps that it depends on.
  dependencies: Answers<A>,
}

// The answer to fill the page in with.
pub fn Page.answer(self) -> A? {
  match @status {
    :answered(answer) | :needs_confirmation(answer, _) | :invalid(answer, _) => answer
    :unanswered | :skipped => none
  }
}

fn Page.given(self) -> Given<A>? { Given { key: @key, answer: try @answer() } }

pub fn Page.is_done(self) -> Bool { @status is :answered(_) | :skipped }

// Whether this page has to be dealt with before any later one can be reached.
pub fn Page.is_blocking(self) -> Bool {
  match @status {
    :unanswered => @is_required
    // Passing even an optional one would either keep a doubtful answer or lose it.
    :needs_confirmation(_, _) | :invalid(_, _) => true
    :answered(_) | :skipped => false
  }
}

// Whether a page tells the truth about what was entered for it.
internal spec fn Page.reflects(self, entries: Map<StepKey, Entry<A>>) -> Bool {
  entry = entries.get(@key) else return @status is :unanswered
  is_current = @dependencies.by_key == entry.based_on.by_key
  match @status {
    :unanswered => entry.answer is none
    :skipped => entry.answer is none and is_current and not @is_required
    :answered(answer) | :invalid(answer, _) => identical(entry.answer, some(answer)) and is_current
    :needs_confirmation(answer, _) => identical(entry.answer, some(answer)) and not is_current
  }
}

pub data Route<A: Owned + Copy + Equal> {
  pages: List<Page<A>> = [],
  // How many steps are off the route, but not ruled out.
  possible: Size = 0,
  outlook: Outlook = :settled,
}

pub fn live_route<A: Owned + Copy + Equal>(
  form: Form<A>,
  entries: Map<StepKey, Entry<A>>,
) -> Route<A> {
  claim every page in result.pages { page.reflects(entries) }

  var walk = Walk<A> { form, entries }
  walk.visit_parts(form.parts, Place {})
  walk.route
}

// One pass through a form, from its first part to its last.
type Walk<A: Owned + Copy + Equal> {
  form: read Form<A>,
  entries: read Map<StepKey, Entry<A>>,
  route: Route<A> = Route {},
  // The steps so far that aren't ruled out.
  found: Visits = Visits.new(),
}
  claim every page in @route.pages { page.reflects(@entries) }

// Where the walk is among the sections.
type Place {
  // The lists that the enclosing sections repeat over, and the item that each has got to.
  lists: List<Text> = [],
  items: List<Text> = [],
  // Whether all of those sections and items are on the route.
  presence: Verdict = certain,
} where lists.size == items.size

fn Place.inside(self, list: Text, item: Text, presence: Verdict) -> Place {
  Place { lists: @lists + [list], items: @items + [item], presence }
}

fn Place.item_of(self, list: Str) -> Text? { @items[try @lists.find(list)] }

fn Walk.visit_parts(edit self, parts: [Part<A>], place: Place) {
  for part in parts {
    match part {
      :step(step) => @visit_step(step, place)
      :section(section) => for inner in @enter(section, place) {
        @visit_parts(section.parts, inner)
      }
    }
  }
}

// Gives a place for each time that a section's parts are to be visited.
fn Walk.enter(edit self, section: Section<A>, place: Place) -> List<Place> {
  presence = @presence(section.when, place)
  if presence.is_ruled_out() { return [] }
  list = section.for_each else return [Place { ..place, presence }]

  answer = @answers_to([list], place).first()?.answer

  // A draft's answer may list an id twice, and no two pages may share a key.
  items: List<Text> = if answer is some(given) {
    Set.of(@form.index.steps[list].item_ids(given)).keys()
  } else {
    []
  }

  if not @is_open(list, place) { return items.map(item => place.inside(list, item, presence)) }

  @route.outlook = :open_ended
  if items.is_empty() {
    // This item stands for those that are to come. It's counted, but never on the route.
    return [place.inside(list, "", Verdict { holds: false, is_settled: false })]
  }

  items.map(item => place.inside(list, item, Verdict { ..presence, is_settled: false }))
}

fn Walk.visit_step(edit self, step: Step<A>, place: Place) {
  presence = @presence(step.when, place)
  if presence.is_ruled_out() { return }
  if not presence.is_settled and @route.outlook is :settled { @route.outlook = :bounded }

  var visit = Visit { items: place.items, position: none, is_open: true }
  if presence.holds {
    page = @page_for(step, place)
    visit.position = @route.pages.size
    visit.is_open = not presence.is_settled
      or not page.is_done()
      or step.depends_on.any(id => @is_open(id, place))
    @route.pages.push(page)
  } else {
    @route.possible += 1
  }

  @found.add(step.id, visit)
}

fn Walk.page_for(self, step: Step<A>, place: Place) -> Page<A> {
  key = StepKey(step.id, place.items)
  dependencies = Answers<A>.of(@answers_to(step.depends_on, place))
  status = status_of(step, @entries.get(key), dependencies)
  Page { key, is_required: step.is_required, status, dependencies }
}

// Whether a part with this condition is on the route.
fn Walk.presence(self, condition: Condition<A>, place: Place) -> Verdict {
  ids = condition.reads()
  open = ids.filter(id => @is_open(id, place))
  all_of([place.presence, condition.judge(@answers_to(ids, place), open)])
}

fn Walk.is_open(self, id: Text, place: Place) -> Bool {
  @resolve(id, place).any(visit => visit.is_open)
}

// This reads the pages and not the entries, so an answer that's set aside has no effect.
fn Walk.answers_to(self, ids: [Text], place: Place) -> List<Given<A>> {
  @positions_of(ids, place).filter_map(at => @route.pages[at].given())
}

// Where the pages are that some ids mean at a place, in the order of the route.
fn Walk.positions_of(self, ids: [Text], place: Place) -> List<Size> {
  var positions = List<Size>()
  for id in ids {
    for visit in @resolve(id, place) { positions.push(visit.position else continue) }
  }

  positions.sort()
  positions.dedup()
  positions
}

// Finds what a step's id means at a place: the same item of each list that the two share, and every
// item of the step's other lists.
fn Walk.resolve(self, id: Text, place: Place) -> List<Visit> {
  @found.find(id, @form.index.scopes[id].map(list => place.item_of(list)))
}

fn status_of<A: Owned + Copy + Equal>(
  step: Step<A>,
  entered: read Entry<A>?,
  dependencies: Answers<A>,
) -> Status<A> {
  entry = entered else return :unanswered
  changed = dependencies.changes_since(entry.based_on)
  answer = entry.answer else {
    // A step that was skipped is offered again once there may be a reason to answer it.
    return if changed.is_empty() and not step.is_required { :skipped } else { :unanswered }
  }

  if not changed.is_empty() { return :needs_confirmation(answer, changed) }
  if step.objection(answer, dependencies) is some(reason) { return :invalid(answer, reason) }
  :answered(answer)
}
