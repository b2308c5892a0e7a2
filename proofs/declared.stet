part of declared

// No two pages share a key.
internal proof fn keys_are_unique<A: Owned + Copy + Equal>(filled: Filled<A>, parts: [Part<A>]) {
  require has_unique_ids(parts)
  claim filled.route(parts).all_distinct(key => key)

  parts_add_unique_keys(filled, parts, Subject {}, [])
}

spec fn are_unique_from(keys: [StepKey], from: Int) -> Bool {
  every later in max(from, 0)..keys.size {
    every at in max(from, 0)..later { keys[at] != keys[later] }
  }
}

// Two parts' pages differ in their steps.
proof fn parts_add_unique_keys<A: Owned + Copy + Equal>(
  filled: Filled<A>,
  parts: [Part<A>],
  subject: Subject,
  before: [StepKey],
) {
  spec after = filled.lay_out(parts, subject, before)

  require has_unique_ids(parts)

  claim are_unique_from(after, before.size)
  claim every at in before.size..after.size {
    declares(parts, after[at].step) and subject.items.is_prefix_of(after[at].items)
  }

  if parts.last() is some(last) {
    earlier = parts[..parts.size - 1]
    middle = filled.lay_out(earlier, subject, before)
    parts_add_unique_keys(filled, earlier, subject, before)
    part_adds_unique_keys(filled, last, subject, middle)
    prove after == filled.lay_out_part(last, subject, middle)
    prove every at in before.size..middle.size { declares(earlier, after[at].step) }
    prove every at in middle.size..after.size { not declares(earlier, after[at].step) }
  }
}

proof fn part_adds_unique_keys<A: Owned + Copy + Equal>(
  filled: Filled<A>,
  part: Part<A>,
  subject: Subject,
  before: [StepKey],
) {
  spec after = filled.lay_out_part(part, subject, before)

  require if part is :section(section) { has_unique_ids(section.parts) }

  claim are_unique_from(after, before.size)
  claim every at in before.size..after.size {
    part.declares(after[at].step) and subject.items.is_prefix_of(after[at].items)
  }

  if part is :section(section) {
    subjects = filled.subjects(section, subject, before)
    subjects_differ(filled, section, subject, before)
    repeats_add_unique_keys(filled, section.parts, subjects, before)
  }
}

spec fn are_apart(subjects: [Subject]) -> Bool {
  every later in 0..subjects.size {
    every at in 0..later {
      subjects[at].items.size == subjects[later].items.size
        and subjects[at].items != subjects[later].items
    }
  }
}

proof fn subjects_differ<A: Owned + Copy + Equal>(
  filled: Filled<A>,
  section: Section<A>,
  subject: Subject,
  before: [StepKey],
) {
  spec subjects = filled.subjects(section, subject, before)

  claim are_apart(subjects)
  claim every inner in subjects { subject.items.is_prefix_of(inner.items) }

  if section.for_each is some(list) {
    items = filled.items(list, filled.seen(before, subject))
    prove every at, inner in subjects {
      at < items.size and inner.items == subject.items + [items[at]]
    }

    prove every at, inner in subjects { inner.items[subject.items.size] == items[at] }
  } else {
    unfold filled.subjects(section, subject, before)
    prove subjects.size <= 1
    prove every inner in subjects { inner == subject }
  }
}

// Two repeats' pages differ in their items.
proof fn repeats_add_unique_keys<A: Owned + Copy + Equal>(
  filled: Filled<A>,
  parts: [Part<A>],
  subjects: [Subject],
  before: [StepKey],
) {
  spec after = filled.lay_out_each(parts, subjects, before)

  require has_unique_ids(parts), are_apart(subjects)

  claim are_unique_from(after, before.size)
  claim every at in before.size..after.size {
    declares(parts, after[at].step)
      and any subject in subjects { subject.items.is_prefix_of(after[at].items) }
  }

  if subjects.last() is some(last) {
    earlier = subjects[..subjects.size - 1]
    middle = filled.lay_out_each(parts, earlier, before)
    repeats_add_unique_keys(filled, parts, earlier, before)
    parts_add_unique_keys(filled, parts, last, middle)
    prove after == filled.lay_out(parts, last, middle)
    prove every at in before.size..middle.size { not last.items.is_prefix_of(after[at].items) }
  }
}

// A form's later parts only add to the pages of its earlier ones.
internal proof fn keeps_earlier_parts<A: Owned + Copy + Equal>(
  filled: Filled<A>,
  parts: [Part<A>],
  count: Int,
) {
  require 0 <= count <= parts.size
  decreases parts.size
  claim filled.route(parts[..count]).is_prefix_of(filled.route(parts))

  if count < parts.size { keeps_earlier_parts(filled, parts[..parts.size - 1], count) }
}
