// What a form's declaration means: which pages it asks for, and which answers each of them sees.
// The claims hold the real route to this. It's never run, so it searches every earlier page, and it
// knows nothing of the forecast.

part proofs/declared

import ./answers { Given, StepKey, answers_among, as_answers }
import ./bases { has_lists_of, lists_of }
import ./forms { Form, Index, Part, Section, declares, has_unique_ids }
import ./pages { Page }
import ./routes { Entry }
import ./slots { Slot }

// A form's steps, and what has been entered for them.
internal spec data Filled<A: Owned + Copy + Equal> { index: Index<A>, entries: Map<Slot, Entry<A>> }

internal spec fn filled<A: Owned + Copy + Equal>(
  form: Form<A>,
  entries: Map<Slot, Entry<A>>,
) -> Filled<A> {
  Filled<A> { index: form.index, entries }
}

internal spec fn Filled.entry(self, key: StepKey) -> Entry<A>? { @entries.get(@index.slot(key)) }
internal spec fn Filled.answer(self, key: StepKey) -> A? { @entry(key)?.answer }

// Whom a part is about: the lists that the sections around it repeat over, and an item of each.
internal data Subject { lists: List<Text> = [], items: List<Text> = [] }

internal spec fn Subject.inside(self, list: Text, item: Text) -> Subject {
  require max(@lists.size, @items.size) < 1 << 48

  Subject { lists: @lists + [list], items: @items + [item] }
}

// The keys of the pages that a whole form asks for, in order.
internal spec fn Filled.route(self, parts: [Part<A>]) -> [StepKey] {
  @lay_out(parts, Subject {}, [])
}

// Adds some parts' pages to those that come before them.
internal spec fn Filled.lay_out(
  self,
  parts: [Part<A>],
  subject: Subject,
  before: [StepKey],
) -> [StepKey] {
  claim before.is_prefix_of(result)

  last = parts.last() else return before
  @lay_out_part(last, subject, @lay_out(parts[..parts.size - 1], subject, before))
}

internal spec fn Filled.lay_out_part(
  self,
  part: Part<A>,
  subject: Subject,
  before: [StepKey],
) -> [StepKey] {
  claim before.is_prefix_of(result)

  match part {
    :step(step) => if step.when.is_met(@seen(before, subject)) {
      before + [StepKey { step: step.id, items: subject.items }]
    } else {
      before
    }
    :section(section) => @lay_out_each(section.parts, @subjects(section, subject, before), before)
  }
}

internal spec fn Filled.lay_out_each(
  self,
  parts: [Part<A>],
  subjects: [Subject],
  before: [StepKey],
) -> [StepKey] {
  claim before.is_prefix_of(result)

  last = subjects.last() else return before
  @lay_out(parts, last, @lay_out_each(parts, subjects[..subjects.size - 1], before))
}

// A subject for each time that a section's parts are asked.
internal spec fn Filled.subjects(
  self,
  section: Section<A>,
  subject: Subject,
  before: [StepKey],
) -> [Subject] {
  seen = @seen(before, subject)
  if not section.when.is_met(seen) { return [] }
  list = section.for_each else return [subject]
  items = @items(list, seen)

  // No program can hold a list or an id that's this long, but a proof has to allow for them.
  if max(subject.lists.size, subject.items.size) >= 1 << 48 { return [] }
  if any item in items { item.size > 1 << 48 } { return [] }
  range_list(0, items.size).map(at => subject.inside(list, items[at]))
}

// The ids in a list's answer.
internal spec fn Filled.items(self, list: Text, seen: [Given<A>]) -> [Text] {
  claim result.all_distinct(id => id)

  given = answers_among(seen, [list]).first() else return []
  items = @index.steps.get(list)?.items else return []
  without_repeats(items(given.answer))
}

internal spec fn without_repeats(ids: [Text]) -> [Text] {
  claim result.all_distinct(id => id)
  claim every id in result { ids.has(id) }
  claim every id in ids { result.has(id) }

  last = ids.last() else return []
  earlier = without_repeats(ids[..ids.size - 1])
  if earlier.has(last) { earlier } else { earlier + [last] }
}

internal spec fn keys_of<A: Owned + Copy + Equal>(pages: [Page<A>]) -> [StepKey] {
  pages.map(page => page.key)
}

// Whether each page is in its lists, is required, has its dependencies and is validated just as its
// step declares.
internal spec fn Filled.explains(self, pages: [Page<A>]) -> Bool {
  every at, page in pages { @explains_page(page, keys_of(pages)[..at]) }
}

internal spec fn Filled.explains_page(self, page: Page<A>, before: [StepKey]) -> Bool {
  step = @index.steps.get(page.key.step) else return false
  lists = @index.scopes.get(page.key.step) else return false
  seen = @seen(before, Subject { lists, items: page.key.items })
  inputs = answers_among(seen, step.depends_on)
  page.lists == lists
    and page.is_required == step.is_required
    and page.dependencies.are_just(inputs)
    and identical(page.dependencies, as_answers(inputs))
    and identical(page.dependency_lists, lists_of(page.dependencies.by_key, @index.scopes))
    and has_lists_of(page.dependency_lists, page.dependencies.by_key, @index.scopes)
    and (if page.status is :answered(answer) { step.accepts(answer, page.dependencies) })
    and (if page.status is :invalid(answer, _) { not step.accepts(answer, page.dependencies) })
}

// The answers on earlier pages, apart from those about someone else.
internal spec fn Filled.seen(self, before: [StepKey], subject: Subject) -> [Given<A>] {
  before.filter(key => @agrees_with(key, subject)).filter_map(key => @given(key))
}

internal spec fn Filled.given(self, key: StepKey) -> Given<A>? {
  Given { key, answer: try @answer(key) }
}

// Whether a page has the same item as a subject, of each list that both of them are in.
internal spec fn Filled.agrees_with(self, key: StepKey, subject: Subject) -> Bool {
  lists = @index.scopes.get(key.step) else return false
  every own in 0..lists.size {
    every other in 0..subject.lists.size {
      if lists[own] == subject.lists[other] { key.items.get(own) == subject.items.get(other) }
    }
  }
}
