// What a call does to the entries, the route and the cursor, once it has been allowed.
part of wizard

// Opens the page at a position, or the review, and skips the unanswered pages before it.
fn Wizard.jump(edit self, target: Size) {
  proved require target <= @live.pages.size and can_pass(@live.pages[..target])
  claim @cursor.position == target and keys_of(@live.pages) == keys_of(old @live.pages)
  claim keeps_answers(old @entries, @entries, except_for: none)
  claim @keeps_change(old self, repeated: none)

  skip_unanswered(edit @entries, edit @change, @live.pages[..target])
  @live = live_route(@form, @entries)
  @cursor.move_toward(target, @live.pages)
  end_on_review(edit @change, @cursor, @live.pages)

  spec before = filled(@form, old @entries)
  spec after = filled(@form, @entries)
  spec pages = (old @live).pages
  proof earlier_pages_stay(before, after, none, @form.parts, pages, @live.pages, pages.size)
  proof passed_pages_are_done(before, after, pages, @live.pages, target)
}

// Records what was entered on the page at a position, and moves on from it.
fn Wizard.enter(edit self, at: Size, take answer: A?) {
  require at < @live.pages.size
  spec page = (old @live).pages[at]

  proved require can_pass(@live.pages[..at])
  proved require if answer is some(given) {
    @takes(@live.pages[at].key, given)
  } else {
    not @live.pages[at].is_required
  }

  claim identical(@answer_to(page.key), old answer)
  claim identical(filled(@form, @entries).entry(page.key)?.based_on, some(page.basis()))
  claim keeps_answers(old @entries, @entries, except_for: @form.index.slot(page.key))
  claim at < @live.pages.size
    and @live.pages[at].asks_the_same_as(page)
    and is_done_before(@live.pages, at + 1)
  claim @has_moved_on(old self, page.key)
  claim @tracks_change(old self, page.key)

  slot = @live.pages[at].slot()
  entry = Entry { answer, based_on: @live.pages[at].basis() }
  if @begins_change(slot, entry) { @change = Change {} }
  skip_unanswered(edit @entries, edit @change, @live.pages[..at])
  prove identical(@entries.get(slot), (old @entries).get(slot))
  write_entry(edit @entries, edit @change, slot, entry)
  @live = live_route(@form, @entries)
  @cursor.advance(at, @live.pages)
  end_on_review(edit @change, @cursor, @live.pages)

  spec before = filled(@form, old @entries)
  spec after = filled(@form, @entries)
  spec pages = (old @live).pages
  prove @tracks_change(old self, page.key) by { cases (old self).is_changing() }
  proof earlier_pages_stay(before, after, page.key, @form.parts, pages, @live.pages, at + 1)
  proof passed_pages_are_done(before, after, pages, @live.pages, at)
  proof later_page_stays_done(before, after, pages, @live.pages, at, @cursor.position)
}

// Whether writing this entry would begin a change from the review.
fn Wizard.begins_change(self, slot: Slot, entry: Entry<A>) -> Bool {
  @cursor.has_seen_review and @change?.is_under_way != true and @entries.get(slot) != entry
}

// During a change, what's overwritten is remembered even if it's equal, since it may hold a Map in
// another order. Once the change is over, giving an equal entry is no part of it.
fn write_entry<A: Owned + Copy + Equal>(
  edit entries: Map<Slot, Entry<A>>,
  edit last: Change<A>?,
  slot: Slot,
  take entry: Entry<A>,
) {
  claim last?.is_under_way == (old last)?.is_under_way
  claim every other: Slot {
    identical(last?.began_with(entries, other), (old last)?.began_with(old entries, other))
      or (other == slot
        and last?.is_under_way == false
        and identical((old last)?.began_with(old entries, other), (old entries).get(slot))
        and identical(last?.began_with(entries, other), some(old entry)))
  }

  if edit last is some(change) and change.is_under_way { change.remember(slot, entries) }
  entries[slot] = entry
}

// A change is only under way until the review is next reached.
fn end_on_review<A: Owned + Copy + Equal>(edit last: Change<A>?, cursor: Cursor, pages: [Page<A>]) {
  if cursor.position == pages.size and edit last is some(change) { change.is_under_way = false }
}

// Records that pages were passed over, so that they count as done and aren't offered again.
fn skip_unanswered<A: Owned + Copy + Equal>(
  edit entries: Map<Slot, Entry<A>>,
  edit last: Change<A>?,
  passed: [Page<A>],
) {
  proved require every page in passed {
    if page.status is :unanswered { entries.get(page.slot())?.answer is none }
  }

  proved require passed.all_distinct(page => page.key)
  claim keeps_answers(old entries, entries, except_for: none)
  claim every page in passed { is_passed(page, old entries, entries) }
  claim every slot: Slot {
    identical(entries.get(slot), (old entries).get(slot))
      or any page in passed { page.slot() == slot }
  }

  claim last?.is_under_way == (old last)?.is_under_way
  claim every slot: Slot {
    identical(last?.began_with(entries, slot), (old last)?.began_with(old entries, slot))
  }

  for at, page in passed {
    invariant every earlier in passed[..at] { is_passed(earlier, old entries, entries) }
    invariant every slot: Slot {
      identical(entries.get(slot), (old entries).get(slot))
        or any earlier in passed[..at] { earlier.slot() == slot }
    }

    invariant every slot: Slot {
      identical(last?.began_with(entries, slot), (old last)?.began_with(old entries, slot))
    }

    if page.status is :unanswered {
      slot = page.slot()
      if edit last is some(change) { change.remember(slot, entries) }
      entries[slot] = Entry { answer: none, based_on: page.basis() }
    }
  }
}

// The entries as cancelling would leave them, or none if there's nothing to cancel.
fn Wizard.entries_before_change(self) -> Map<Slot, Entry<A>>? {
  if not @can_cancel() { return none }
  (try @change).undone(@entries)
}
