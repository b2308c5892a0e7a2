// What a developer declares, and the checks that make it a Form.
import ./answers { Answers, StepKey }
import ./bases { StepLists }
import ./conditions { Condition }
import ./slots { Slot }

// One page of the form. `A` is the app's own type for an answer.
pub data Step<A: Owned + Copy + Equal> {
  id: Text,
  when: Condition<A> = :always,
  // The earlier steps that the answer is based on. It has to be confirmed if their answers change.
  depends_on: List<Text> = [],
  is_required: Bool = true,
  // Says what's wrong with an answer, or returns none. It's also given the dependencies' answers.
  validate: (fn(A, Answers<A>) -> Text?)? = none,
  // Makes the step a list that sections can repeat over, by giving the ids of the items in an
  // answer. An id has to stay with its person or thing, so it can't be a position or be used again
  // for another.
  items: (fn(A) -> List<Text>)? = none,
}

internal fn Step.item_ids(self, answer: A) -> List<Text> {
  if @items is some(items) { items(answer) } else { [] }
}

// Whether an answer is valid: the validator passes it, it holds no NaN, and it lists no id twice.
internal spec fn Step.accepts(self, answer: A, dependencies: Answers<A>) -> Bool {
  (if @validate is some(validate) { validate(answer, dependencies) is none })
    and answer == answer
    and (if @items is some(items) { items(answer).all_distinct(id => id) })
}

// Why the step can't take this answer, if it can't.
internal fn Step.objection(self, answer: A, dependencies: Answers<A>) -> Text? {
  claim (result is none) == @accepts(answer, dependencies)

  if @validate is some(validate) and validate(answer, dependencies) is some(reason) {
    return reason
  }

  // It would always seem to have changed, so what depends on it could never be confirmed.
  if answer != answer { return "it has a value that isn't a number" }

  // Two items with one id would share their answers.
  var seen = Set<Text>()
  ids = @item_ids(answer)
  for at, id in ids {
    invariant every other: Text { seen.has(other) == ids[..at].has(other) }

    if seen.has(id) { return "it lists \"{id}\" twice" }
    seen.add(id)
  }

  none
}

// Parts that share a condition, or repeat, or both.
pub data Section<A: Owned + Copy + Equal> {
  // This is tested once, and not for each item.
  when: Condition<A> = :always,
  // The id of an earlier step that has `items`. The parts repeat for each item in its answer.
  for_each: Text? = none,
  parts: List<Part<A>>,
}

pub type Part<A: Owned + Copy + Equal> = step(Step<A>) | section(Section<A>)

// A mistake in a form's declaration.
pub type FormError =
  | duplicate_step(Text)
  // Something refers to this step, which doesn't come before it.
  | not_declared_earlier(Text)
  // A section repeats over this step, which has no `items`.
  | not_a_list(Text)
  // This list is asked for each item of another, and is used where that item isn't known.
  | list_out_of_scope(Text)
  // A section repeats over this list inside another that does, so "this item" would be ambiguous.
  | list_inside_itself(Text)

pub FormError is Shown {
  fn text(self) -> Text {
    match self {
      :duplicate_step(id) => "the step \"{id}\" is declared twice"
      :not_declared_earlier(id) =>
        "the step \"{id}\" isn't declared before the part that refers to it"
      :not_a_list(id) => "a section repeats over \"{id}\", which has no items"
      :list_out_of_scope(id) =>
        "a section repeats over \"{id}\" outside the sections that repeat \"{id}\""
      :list_inside_itself(id) => "a section repeats over \"{id}\" inside another that does"
    }
  }
}

// A declaration that has been checked.
pub type Form<A: Owned + Copy + Equal> {
  internal readonly parts: List<Part<A>>,
  internal readonly index: Index<A>,
}
  claim has_unique_ids(@parts)
  claim @index.describes(@parts, [])

// The parts are in the order in which they're asked. Each may only refer to earlier steps, which
// rules out cycles, and means that an answer never changes the route before it.
pub fn Form.new(take parts: List<Part<A>>) -> Form<A> fails FormError {
  claim if succeeds { identical(result.parts, old parts) }

  // An app with claims proves some of this package's again. Those proofs fail if nothing in the
  // whole app stores a function for one of these fields, so this does.
  _ = Step<A> { id: "", validate: no_objection, items: no_items }

  var index = Index<A> {}
  index.declare(parts, [])
  Form { parts, index }
}

fn no_objection<A: Owned + Copy + Equal>(_: A, _: Answers<A>) -> Text? { none }
fn no_items<A: Owned + Copy + Equal>(_: A) -> List<Text> { [] }

// Finds a form's steps by their ids.
internal data Index<A: Owned + Copy + Equal> {
  steps: Map<Text, Step<A>> = Map(),
  // For each step, the lists that the sections around it repeat over, outermost first.
  scopes: StepLists = Map(),
}

// A step that this form doesn't have is in no lists.
internal fn Index.lists_around(self, step: Text) -> [Text] {
  if @scopes.get(step) is some(lists) { lists } else { [] }
}

// The slot that this form gives a key. The claims hold `Page.slot`, which the code uses, to this.
internal spec fn Index.slot(self, key: StepKey) -> Slot {
  Slot { step: key.step, items: key.items, lists: @lists_around(key.step) }
}

fn Index.declare(edit self, parts: [Part<A>], scope: [Text]) fails FormError {
  claim if succeeds {
    @describes(parts, scope) and has_unique_ids(parts) and @extends(old self)
  }

  claim if succeeds {
    every id: Text {
      if declares(parts, id) { @steps.has(id) and not (old @steps).has(id) }
    }
  }

  for at, part in parts {
    invariant @describes(parts[..at], scope)
    invariant has_unique_ids(parts[..at])
    invariant @extends(old self)
    invariant every id: Text {
      if declares(parts[..at], id) { @steps.has(id) and not (old @steps).has(id) }
    }

    spec before = self
    match part {
      :step(step) => {
        if @steps.has(step.id) { fail :duplicate_step(step.id) }
        @check_declared(step.when.reads() + step.depends_on)
        @steps[step.id] = step
        @scopes[step.id] = copy scope
      }
      :section(section) => {
        @check_declared(section.when.reads())
        if section.for_each is some(list) {
          @check_list(list, scope)
          @declare(section.parts, scope + [list])
        } else {
          @declare(section.parts, scope)
        }
      }
    }

    proof still_describes(before, self, parts[..at], scope)
  }
}

fn Index.check_declared(self, ids: [Text]) fails FormError {
  for id in ids {
    if not @steps.has(id) { fail :not_declared_earlier(id) }
  }
}

fn Index.check_list(self, id: Str, scope: [Text]) fails FormError {
  step = @steps.get(id) else fail :not_declared_earlier(id)
  if step.items is none { fail :not_a_list(id) }
  if not @scopes[id].all(outer => scope.has(outer)) { fail :list_out_of_scope(id) }
  if scope.has(id) { fail :list_inside_itself(id) }
}

// Whether one of these parts is, or holds, a step with this id.
internal spec fn declares<A: Owned + Copy + Equal>(parts: [Part<A>], id: Text) -> Bool {
  any part in parts { part.declares(id) }
}

internal spec fn Part.declares(self, id: Text) -> Bool {
  match self {
    :step(step) => step.id == id
    :section(section) => declares(section.parts, id)
  }
}

internal spec fn has_unique_ids<A: Owned + Copy + Equal>(parts: [Part<A>]) -> Bool {
  every at, part in parts {
    (every id: Text { not (part.declares(id) and declares(parts[..at], id)) })
      and (if part is :section(section) { has_unique_ids(section.parts) })
  }
}

// Whether the index has each of these steps just as it's declared, with the lists around it.
internal spec fn Index.describes(self, parts: [Part<A>], scope: [Text]) -> Bool {
  every part in parts { @describes_part(part, scope) }
}

internal spec fn Index.describes_part(self, part: Part<A>, scope: [Text]) -> Bool {
  match part {
    :step(step) => identical(@steps.get(step.id), some(step))
      and @scopes.get(step.id) is some(lists)
      and lists == scope
    :section(section) => if section.for_each is some(list) {
      not scope.has(list) and @describes(section.parts, scope + [list])
    } else {
      @describes(section.parts, scope)
    }
  }
}

spec fn Index.extends(self, before: Index<A>) -> Bool {
  every id: Text {
    if before.steps.has(id) {
      identical(@steps.get(id), before.steps.get(id)) and @scopes.get(id) == before.scopes.get(id)
    }
  }
}

proof fn still_describes<A: Owned + Copy + Equal>(
  before: Index<A>,
  after: Index<A>,
  parts: [Part<A>],
  scope: [Text],
) {
  require after.extends(before), before.describes(parts, scope)
  claim after.describes(parts, scope)

  prove every part in parts { after.describes_part(part, scope) } by {
    if part is :section(section) {
      if section.for_each is some(list) {
        still_describes(before, after, section.parts, scope + [list])
      } else {
        still_describes(before, after, section.parts, scope)
      }
    }
  }
}
