part of declared

// No two pages share a key.
internal proof fn keys_are_unique<A: Owned + Copy + Equal>(filled: Filled<A>, parts: [Part<A>]) {
  require has_unique_ids(parts)
  claim filled.route(parts).all_distinct(key => key)

  parts_add_unique_keys(filled, parts, Subject {}, [])
}

spec fn are_unique_from(keys: [StepKey], from: Int) -> Bool {
  every later in max(from, 0)..keys.size {
    every at in max(from, 0)..later { keys[at] != keys[later] }
  }
}

// Two parts' pages differ in their steps.
proof fn parts_add_unique_keys<A: Owned + Copy + Equal>(
  filled: Filled<A>,
  parts: [Part<A>],
  subject: Subject,
  before: [StepKey],
) {
  spec after = filled.lay_out(parts, subject, before)

  require has_unique_ids(parts)

  claim are_unique_from(after, before.size)
  claim every at in before.size..after.size {
    declares(parts, after[at].step) and subject.items.is_prefix_of(after[at].items)
  }

  if parts.last() is some(last) {
    earlier = parts[..parts.size - 1]
    middle = filled.lay_out(earlier, subject, before)
    parts_add_unique_keys(filled, earlier, subject, before)
    part_adds_unique_keys(filled, last, subject, middle)
  }
}

proof fn part_adds_unique_keys<A: Owned + Copy + Equal>(
  filled: Filled<A>,
  part: Part<A>,
  subject: Subject,
  before: [StepKey],
) {
  spec after = filled.lay_out_part(part, subject, before)

  require if part is :section(section) { has_unique_ids(section.parts) }

  claim are_unique_from(after, before.size)
  claim every at in before.size..after.size {
    part.declares(after[at].step) and subject.items.is_prefix_of(after[at].items)
  }

  if part is :section(section) {
    subjects = filled.subjects(section, subject, before)
    repeats_add_unique_keys(filled, section.parts, subjects, before)
  }
}

spec fn are_apart(subjects: [Subject]) -> Bool {
  every later in 0..subjects.size {
    every at in 0..later {
      subjects[at].items.size == subjects[later].items.size
        and subjects[at].items != subjects[later].items
    }
  }
}

// Two repeats' pages differ in their items.
proof fn repeats_add_unique_keys<A: Owned + Copy + Equal>(
  filled: Filled<A>,
  parts: [Part<A>],
  subjects: [Subject],
  before: [StepKey],
) {
  spec after = filled.lay_out_each(parts, subjects, before)

  require has_unique_ids(parts), are_apart(subjects)

  claim are_unique_from(after, before.size)
  claim every at in before.size..after.size {
    declares(parts, after[at].step)
      and any subject in subjects { subject.items.is_prefix_of(after[at].items) }
  }

  if subjects.last() is some(last) {
    earlier = subjects[..subjects.size - 1]
    middle = filled.lay_out_each(parts, earlier, before)
    repeats_add_unique_keys(filled, parts, earlier, before)
    parts_add_unique_keys(filled, parts, last, middle)
  }
}

// A form's later parts only add to the pages of its earlier ones.
internal proof fn keeps_earlier_parts<A: Owned + Copy + Equal>(
  filled: Filled<A>,
  parts: [Part<A>],
  count: Int,
) {
  require 0 <= count <= parts.size
  decreases parts.size
  claim filled.route(parts[..count]).is_prefix_of(filled.route(parts))

  if count < parts.size { keeps_earlier_parts(filled, parts[..parts.size - 1], count) }
}

// Whether two states of one form have the same answers, apart from one page's.
internal spec fn Filled.differs_only_at(self, other: Filled<A>, changed: StepKey?) -> Bool {
  identical(@index, other.index)
    and every key: StepKey { key == changed or identical(@answer(key), other.answer(key)) }
}

// Whether two states of one form have the same answers on some pages.
internal spec fn Filled.agrees_on(self, other: Filled<A>, keys: [StepKey]) -> Bool {
  identical(@index, other.index)
    and every key in keys { identical(@answer(key), other.answer(key)) }
}

spec fn avoids(keys: [StepKey], changed: StepKey?) -> Bool {
  every key in keys { key != changed }
}

// Whether two routes are the same up to and including a page, or all the way if they don't have it.
spec fn agree_through(one: [StepKey], other: [StepKey], changed: StepKey?) -> Bool {
  if one.find_where(key => key == changed) is some(at) {
    one[..at + 1].is_prefix_of(other)
  } else {
    one == other
  }
}

// An answer never changes the route before it, or what its own page depends on.
internal proof fn earlier_pages_stay<A: Owned + Copy + Equal>(
  one: Filled<A>,
  other: Filled<A>,
  changed: StepKey?,
  parts: [Part<A>],
  pages: [Page<A>],
  other_pages: [Page<A>],
  count: Int,
) {
  require one.differs_only_at(other, changed)
  require keys_of(pages) == one.route(parts), one.explains(pages)
  require keys_of(other_pages) == other.route(parts), other.explains(other_pages)
  require 0 <= count <= pages.size, every at in 0..count - 1 { pages[at].key != changed }
  claim count <= other_pages.size
  claim every at in 0..count { other_pages[at].asks_the_same_as(pages[at]) }
  claim if changed is none { other_pages.size == pages.size }

  parts_agree(one, other, changed, parts, Subject {}, [])
  prove every at in 0..count { other_pages[at].asks_the_same_as(pages[at]) } by {
    before = keys_of(pages)[..at]
    if one.index.scopes.get(pages[at].key.step) is some(lists) {
      see_the_same(one, other, before, Subject { lists, items: pages[at].key.items })
    }
  }
}

proof fn see_the_same<A: Owned + Copy + Equal>(
  one: Filled<A>,
  other: Filled<A>,
  before: [StepKey],
  subject: Subject,
) {
  require one.agrees_on(other, before)
  claim identical(one.seen(before, subject), other.seen(before, subject))

  if before.last() is some(last) {
    earlier = before[..before.size - 1]
    see_the_same(one, other, earlier, subject)
  }
}

proof fn parts_agree<A: Owned + Copy + Equal>(
  one: Filled<A>,
  other: Filled<A>,
  changed: StepKey?,
  parts: [Part<A>],
  subject: Subject,
  before: [StepKey],
) {
  require one.differs_only_at(other, changed), avoids(before, changed)
  claim agree_through(
    one.lay_out(parts, subject, before),
    other.lay_out(parts, subject, before),
    changed,
  )

  if parts.last() is some(last) {
    earlier = parts[..parts.size - 1]
    middle = one.lay_out(earlier, subject, before)
    parts_agree(one, other, changed, earlier, subject, before)
    if avoids(middle, changed) { part_agrees(one, other, changed, last, subject, middle) }
  }
}

proof fn part_agrees<A: Owned + Copy + Equal>(
  one: Filled<A>,
  other: Filled<A>,
  changed: StepKey?,
  part: Part<A>,
  subject: Subject,
  before: [StepKey],
) {
  require one.differs_only_at(other, changed), avoids(before, changed)
  claim agree_through(
    one.lay_out_part(part, subject, before),
    other.lay_out_part(part, subject, before),
    changed,
  )

  see_the_same(one, other, before, subject)
  if part is :section(section) {
    subjects = one.subjects(section, subject, before)
    repeats_agree(one, other, changed, section.parts, subjects, before)
  }
}

proof fn repeats_agree<A: Owned + Copy + Equal>(
  one: Filled<A>,
  other: Filled<A>,
  changed: StepKey?,
  parts: [Part<A>],
  subjects: [Subject],
  before: [StepKey],
) {
  require one.differs_only_at(other, changed), avoids(before, changed)
  claim agree_through(
    one.lay_out_each(parts, subjects, before),
    other.lay_out_each(parts, subjects, before),
    changed,
  )

  if subjects.last() is some(last) {
    earlier = subjects[..subjects.size - 1]
    middle = one.lay_out_each(parts, earlier, before)
    repeats_agree(one, other, changed, parts, earlier, before)
    if avoids(middle, changed) { parts_agree(one, other, changed, parts, last, middle) }
  }
}

// An answer that's off the route has no effect on it.
internal proof fn all_pages_stay<A: Owned + Copy + Equal>(
  one: Filled<A>,
  other: Filled<A>,
  parts: [Part<A>],
  pages: [Page<A>],
  other_pages: [Page<A>],
) {
  require one.agrees_on(other, keys_of(pages))
  require keys_of(pages) == one.route(parts), one.explains(pages)
  require keys_of(other_pages) == other.route(parts), other.explains(other_pages)
  claim keys_of(other_pages) == keys_of(pages)
  claim every at, page in pages { other_pages[at].asks_the_same_as(page) }

  parts_stay(one, other, parts, Subject {}, [])
  prove every at, page in pages { other_pages[at].asks_the_same_as(page) } by {
    if one.index.scopes.get(page.key.step) is some(lists) {
      see_the_same(one, other, keys_of(pages)[..at], Subject { lists, items: page.key.items })
    }
  }
}

proof fn parts_stay<A: Owned + Copy + Equal>(
  one: Filled<A>,
  other: Filled<A>,
  parts: [Part<A>],
  subject: Subject,
  before: [StepKey],
) {
  require one.agrees_on(other, one.lay_out(parts, subject, before))
  claim other.lay_out(parts, subject, before) == one.lay_out(parts, subject, before)

  if parts.last() is some(last) {
    earlier = parts[..parts.size - 1]
    parts_stay(one, other, earlier, subject, before)
    part_stays(one, other, last, subject, one.lay_out(earlier, subject, before))
  }
}

proof fn part_stays<A: Owned + Copy + Equal>(
  one: Filled<A>,
  other: Filled<A>,
  part: Part<A>,
  subject: Subject,
  before: [StepKey],
) {
  require one.agrees_on(other, one.lay_out_part(part, subject, before))
  claim other.lay_out_part(part, subject, before) == one.lay_out_part(part, subject, before)

  see_the_same(one, other, before, subject)
  if part is :section(section) {
    repeats_stay(one, other, section.parts, one.subjects(section, subject, before), before)
  }
}

proof fn repeats_stay<A: Owned + Copy + Equal>(
  one: Filled<A>,
  other: Filled<A>,
  parts: [Part<A>],
  subjects: [Subject],
  before: [StepKey],
) {
  require one.agrees_on(other, one.lay_out_each(parts, subjects, before))
  claim other.lay_out_each(parts, subjects, before) == one.lay_out_each(parts, subjects, before)

  if subjects.last() is some(last) {
    earlier = subjects[..subjects.size - 1]
    repeats_stay(one, other, parts, earlier, before)
    parts_stay(one, other, parts, last, one.lay_out_each(parts, earlier, before))
  }
}
