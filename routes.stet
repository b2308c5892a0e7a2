// Works out the live route from a form and what has been entered. The route depends on nothing
// else, so it can't matter in which order the answers were given.

part entries, proofs/routes

import json { Json }
import ./answers { Answers, Given, StepKey, answers_among }
import ./bases { Basis, lists_of }
import ./conditions { Condition, Verdict, all_of, certain, ignores_other_steps }
import ./declared { Filled, Subject, keys_are_unique, keys_of, without_repeats }
import ./forms { Form, Part, Section, Step }
import ./pages { Page, Status }
import ./progress { Outlook }
import ./slots { Slot }
import ./visits { Visit, Visits }

pub data Route<A: Owned + Copy + Equal> {
  pages: List<Page<A>> = [],
  // How many steps are off the route, but not ruled out.
  possible: Size = 0,
  outlook: Outlook = :settled,
}

pub fn live_route<A: Owned + Copy + Equal>(
  form: Form<A>,
  entries: Map<Slot, Entry<A>>,
) -> Route<A> {
  spec filled = Filled<A> { index: form.index, entries }

  // It has just the pages that the form asks for, in order, and each is as its step declares.
  claim keys_of(result.pages) == filled.route(form.parts)
  claim filled.explains(result.pages)
  claim every page in result.pages { page.reflects(filled) }
  claim keys_of(result.pages).all_distinct(key => key)

  proof keys_are_unique(filled, form.parts)
  var walk = Walk<A> { form, entries }
  walk.visit_parts(form.parts, Place {})
  walk.route
}

// One pass through a form, from its first part to its last.
type Walk<A: Owned + Copy + Equal> {
  form: read Form<A>,
  entries: read Map<Slot, Entry<A>>,
  route: Route<A> = Route {},
  // The steps so far that aren't ruled out.
  found: Visits = Visits.new(),
}
  claim every page in @route.pages {
    page.reflects(Filled<A> { index: @form.index, entries: @entries })
  }
  claim Filled<A> { index: @form.index, entries: @entries }.explains(@route.pages)
  claim locates(@found, keys_of(@route.pages))

// Whether the visits that have positions are those of the pages.
spec fn locates(found: Visits, keys: [StepKey]) -> Bool {
  (every id: Text {
    every visit: Visit {
      if found.has(id, visit) and visit.position is some(at) {
        at < keys.size and keys[at].step == id and keys[at].items == visit.items
      }
    }
  })
    and every at, key in keys {
      any visit: Visit { found.has(key.step, visit) and visit.position == at }
    }
}

spec fn Walk.filled(self) -> Filled<A> { Filled<A> { index: @form.index, entries: @entries } }
spec fn Walk.keys(self) -> [StepKey] { keys_of(@route.pages) }
spec fn Walk.seen(self, place: Place) -> [Given<A>] { @filled().seen(@keys(), place.subject) }

spec fn Walk.keys_after(self, part: Part<A>, place: Place) -> [StepKey] {
  if place.presence.holds { @filled().lay_out_part(part, place.subject, @keys()) } else { @keys() }
}

// Where the walk is among the sections.
type Place {
  subject: Subject = Subject {},
  // Whether all of those sections and items are on the route.
  presence: Verdict = certain,
} where subject.lists.size == subject.items.size
  // No list is inside itself, so "this item" of a list has one meaning.
  claim @subject.lists.all_distinct(list => list)

// A place inside this one for each of a list's items.
fn Place.inside(self, list: Text, items: [Text], presence: Verdict) -> List<Place> {
  proved require not @subject.lists.has(list)
  claim result.size == items.size
  claim every at, inner in result {
    inner.presence == presence
      and inner.subject.lists == @subject.lists + [list]
      and inner.subject.items == @subject.items + [items[at]]
  }

  var places = List<Place>()
  for item in items {
    subject = Subject { lists: @subject.lists + [list], items: @subject.items + [item] }
    places.push(Place { subject, presence })
  }

  places
}

fn Place.item_of(self, list: Str) -> Text? { @subject.items[try @subject.lists.find(list)] }

fn Walk.visit_parts(edit self, parts: [Part<A>], place: Place) {
  spec before = (old self).keys()

  proved require @form.index.describes(parts, place.subject.lists)
  claim @keys()
    == if place.presence.holds { @filled().lay_out(parts, place.subject, before) } else { before }

  for at, part in parts {
    invariant @keys()
      == if place.presence.holds {
        @filled().lay_out(parts[..at], place.subject, before)
      } else {
        before
      }

    match part {
      :step(step) => @visit_step(step, place)
      :section(section) => @visit_section(section, place)
    }
  }
}

fn Walk.visit_section(edit self, section: Section<A>, place: Place) {
  proved require @form.index.describes_part(:section(section), place.subject.lists)
  claim @keys() == (old self).keys_after(:section(section), place)

  spec before = @keys()
  spec subjects = @filled().subjects(section, place.subject, before)
  places = @enter(section, place)
  for at, inner in places {
    invariant @keys()
      == if place.presence.holds and subjects.size > 0 {
        @filled().lay_out_each(section.parts, subjects[..at], before)
      } else {
        before
      }

    @visit_parts(section.parts, inner)
  }
}

// Gives a place for each time that a section's parts are to be visited.
fn Walk.enter(edit self, section: Section<A>, place: Place) -> List<Place> {
  spec subjects = (old self).filled().subjects(section, place.subject, (old self).keys())
  spec is_on_route = place.presence.holds and subjects.size > 0

  proved require if section.for_each is some(list) { not place.subject.lists.has(list) }
  claim identical(@route.pages, old @route.pages)
  claim every inner in result { inner.presence.holds == is_on_route }
  claim every inner in result {
    inner.subject.lists
      == if section.for_each is some(list) {
        place.subject.lists + [list]
      } else {
        place.subject.lists
      }
  }

  claim if is_on_route {
    result.size == subjects.size and every at, inner in result { inner.subject == subjects[at] }
  }

  presence = @presence(section.when, place)
  if presence.is_ruled_out() { return [] }
  list = section.for_each else return [Place { ..place, presence }]

  items = @items(list, place)
  if not @is_open(list, place) { return place.inside(list, items, presence) }

  @route.outlook = :open_ended
  if items.is_empty() {
    // This item stands for those that are to come. It's counted, but never on the route.
    return place.inside(list, [""], Verdict { holds: false, is_settled: false })
  }

  place.inside(list, items, Verdict { ..presence, is_settled: false })
}

fn Walk.items(self, list: Text, place: Place) -> List<Text> {
  claim result == @filled().items(list, @seen(place))

  answers = @answers_to([list], place)
  given = answers.first() else return []

  // A draft's answer may list an id twice, and no two pages may share a key.
  drop_repeats(@form.index.steps[list].item_ids(given.answer))
}

fn drop_repeats(ids: [Text]) -> List<Text> {
  claim result == without_repeats(ids)

  var seen = Set<Text>(), kept = List<Text>()
  for id in ids {
    invariant every other: Text { seen.has(other) == kept.has(other) }

    if not seen.has(id) {
      seen.add(id)
      kept.push(id)
    }
  }

  kept
}

fn Walk.visit_step(edit self, step: Step<A>, place: Place) {
  proved require @form.index.describes_part(:step(step), place.subject.lists)
  claim @keys() == (old self).keys_after(:step(step), place)

  presence = @presence(step.when, place)
  if presence.is_ruled_out() { return }
  if not presence.is_settled and @route.outlook is :settled { @route.outlook = :bounded }

  var visit = Visit { items: Frozen.of(place.subject.items), position: none, is_open: true }
  if presence.holds {
    page = @page_for(step, place)
    visit.position = @route.pages.size
    visit.is_open = not presence.is_settled
      or not page.is_done()
      or step.depends_on.any(id => @is_open(id, place))
    @route.pages.push(page)
  } else {
    @route.possible += 1
  }

  @found.add(step.id, visit)
}

fn Walk.page_for(self, step: Step<A>, place: Place) -> Page<A> {
  proved require @form.index.describes_part(:step(step), place.subject.lists)
  claim result.key == StepKey { step: step.id, items: place.subject.items }
  claim result.reflects(@filled()) and @filled().explains_page(result, @keys())

  dependencies = Answers<A>.of(@answers_to(step.depends_on, place))
  dependency_lists = lists_of(dependencies.by_key, @form.index.scopes)
  var page = Page<A> {
    key: StepKey { step: step.id, items: place.subject.items },
    lists: place.subject.lists,
    is_required: step.is_required,
    status: :unanswered,
    dependencies,
    dependency_lists,
  }

  if @entries.get(page.slot()) is some(entry) { page.status = status_of(page, step, entry) }
  page
}

// Whether a part with this condition is on the route.
fn Walk.presence(self, condition: Condition<A>, place: Place) -> Verdict {
  claim result.holds == (place.presence.holds and condition.is_met(@seen(place)))

  if condition is :always { return place.presence }
  ids = condition.reads()
  open = ids.filter(id => @is_open(id, place))
  proof ignores_other_steps(condition, @seen(place), ids)
  all_of([place.presence, condition.judge(@answers_to(ids, place), open)])
}

fn Walk.is_open(self, id: Text, place: Place) -> Bool {
  @resolve(id, place).any(visit => visit.is_open)
}

// This reads the pages and not the entries, so an answer that's set aside has no effect.
fn Walk.answers_to(self, ids: [Text], place: Place) -> List<Given<A>> {
  claim identical(result, answers_among(@seen(place), ids))

  positions = @positions_of(ids, place)
  proof picks_what_is_seen(@filled(), @route.pages, positions, ids, place.subject)
  positions.filter_map(at => @route.pages[at].given())
}

// Where the pages are that some ids mean at a place, in the order of the route.
fn Walk.positions_of(self, ids: [Text], place: Place) -> List<Size> {
  claim result.strictly_sorted((a, b) => a < b)
  claim every at in result { at < @route.pages.size }
  claim every at, page in @route.pages {
    result.has(at) == (ids.has(page.key.step) and @filled().agrees_with(page.key, place.subject))
  }

  var positions = List<Size>()
  for done, id in ids {
    invariant every at in positions { at < @route.pages.size }
    invariant every at, page in @route.pages {
      positions.has(at)
        == (ids[..done].has(page.key.step) and @filled().agrees_with(page.key, place.subject))
    }

    positions.append(@positions_of_one(id, place))
  }

  positions.sort()
  positions.dedup()
  positions
}

fn Walk.positions_of_one(self, id: Text, place: Place) -> List<Size> {
  claim every at in result { at < @route.pages.size }
  claim every at, page in @route.pages {
    result.has(at) == (page.key.step == id and @filled().agrees_with(page.key, place.subject))
  }

  @resolve(id, place).filter_map(visit => visit.position)
}

// Finds what a step's id means at a place: the same item of each list that the two share, and every
// item of the step's other lists.
fn Walk.resolve(self, id: Text, place: Place) -> List<Visit> {
  claim every visit: Visit {
    result.has(visit)
      == (@found.has(id, visit)
        and @filled().agrees_with(StepKey { step: id, items: visit.items }, place.subject))
  }

  @found.find(id, @form.index.scopes[id].map(list => place.item_of(list)))
}

fn status_of<A: Owned + Copy + Equal>(page: Page<A>, step: Step<A>, entry: Entry<A>) -> Status<A> {
  changed = entry.changes_in(page)
  answer = entry.answer else {
    // A step that was skipped is offered again once there may be a reason to answer it.
    return if changed.is_empty() and not step.is_required { :skipped } else { :unanswered }
  }

  if not changed.is_empty() { return :needs_confirmation(answer, changed) }
  if step.objection(answer, page.dependencies) is some(reason) { return :invalid(answer, reason) }
  :answered(answer)
}
