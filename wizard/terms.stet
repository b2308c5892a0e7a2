// The terms that the claims on Wizard are written in. None of this is ever run.
part of wizard

// Pages and their answers

spec fn Wizard.page(self, key: StepKey) -> Page<A>? {
  @live.pages.get(try @live.pages.find_where(page => page.key == key))
}

internal spec fn Wizard.entry(self, slot: Slot) -> Entry<A>? { @entries.get(slot) }

spec fn Wizard.answer_to(self, key: StepKey) -> A? { filled(@form, @entries).answer(key) }

spec fn shows<A: Owned + Copy + Equal>(pages: [Page<A>], key: StepKey, answer: A?) -> Bool {
  any page in pages { page.key == key and identical(page.answer(), answer) }
}

// Whether every answer, on the route or set aside, is still there with what it was based on, and no
// step has gained one.
spec fn keeps_answers<A: Owned + Copy + Equal>(
  before: Map<Slot, Entry<A>>,
  after: Map<Slot, Entry<A>>,
  except_for: Slot?,
) -> Bool {
  every slot: Slot {
    slot == except_for
      or identical(after.get(slot), before.get(slot))
      or (before.get(slot)?.answer is none and after.get(slot)?.answer is none)
  }
}

// Moving along the route

// Whether every required page is answered, and no answer is in doubt.
spec fn can_pass<A: Owned + Copy + Equal>(pages: [Page<A>]) -> Bool {
  every page in pages {
    page.status is :answered(_) or (not page.is_required and page.status is :unanswered | :skipped)
  }
}

spec fn Wizard.can_open(self, key: StepKey) -> Bool {
  @live.pages.find_where(page => page.key == key) is some(at) and can_pass(@live.pages[..at])
}

// Whether a page has been skipped if it was unanswered, and otherwise left alone.
spec fn is_passed<A: Owned + Copy + Equal>(
  page: Page<A>,
  before: Map<Slot, Entry<A>>,
  after: Map<Slot, Entry<A>>,
) -> Bool {
  if page.status is :unanswered {
    identical(after.get(page.slot()), some(Entry<A> { answer: none, based_on: page.basis() }))
  } else {
    identical(after.get(page.slot()), before.get(page.slot()))
  }
}

// Whether this is where someone should be after doing a page: on the next one, or once they've seen
// the review, on the first that isn't done. If there's none, that's the review.
spec fn Wizard.has_moved_on(self, before: Wizard<A>, key: StepKey) -> Bool {
  at = @live.pages.find_where(page => page.key == key) else return false
  if before.cursor.has_seen_review {
    @cursor.position > at
      and @current()?.status is not some(:answered(_) | :skipped)
      and @is_here_for_a_reason(before)
  } else {
    @cursor.position == at + 1
  }
}

// Whether the current page, if any, is new to the route, wasn't done before, or depends on
// something that has changed.
spec fn Wizard.is_here_for_a_reason(self, before: Wizard<A>) -> Bool {
  page = @current() else return true
  was = before.page(page.key) else return true
  was.status is not (:answered(_) | :skipped) or not identical(was.dependencies, page.dependencies)
}

// Replies

// One of the three calls that reply to a page. The laws in proved.stet are about these too.
internal type Reply<A: Owned + Copy + Equal> = answer(A) | confirm | skip

spec fn Wizard.can_reply(self, key: StepKey, shown: PageRecord<A>?, reply: Reply<A>) -> Bool {
  @can_open(key) and not @is_out_of_date(key, shown, reply)
}

// What every reply that's accepted does, whether it's an answer, a confirmation or a skip.
spec fn Wizard.has_taken_reply(
  self,
  before: Wizard<A>,
  key: StepKey,
  shown: PageRecord<A>?,
) -> Bool {
  before.page(key) is some(page)
    and @is_based_on(page, shown)
    and @has_moved_on(before, key)
    and keeps_answers(before.entries, @entries, except_for: @form.index.slot(key))
    and @tracks_change(before, key)
}

// A reply that's refused changes nothing. It's refused as out of date exactly if its page is, and
// then the refusal names just what differs.
spec fn Wizard.has_refused_reply(
  self,
  before: Wizard<A>,
  key: StepKey,
  shown: PageRecord<A>?,
  reply: Reply<A>,
  refusal: Refusal,
) -> Bool {
  identical(self, before)
    and (refusal is :out_of_date(_, _)) == before.is_out_of_date(key, shown, reply)
    and if refusal is :out_of_date(named, changed) {
      named == key and before.differs_in(key, shown, reply, changed)
    }
}

// Whether an answer is valid for a page on the route.
spec fn Wizard.takes(self, key: StepKey, answer: A) -> Bool {
  @page(key) is some(page)
    and @form.index.steps.get(key.step) is some(step)
    and step.accepts(answer, page.dependencies)
}

// Whether a page can be opened, but isn't as it was shown.
spec fn Wizard.is_out_of_date(self, key: StepKey, shown: PageRecord<A>?, reply: Reply<A>) -> Bool {
  @can_open(key)
    and @page(key) is some(page)
    and shown is some(record)
    and (record.slot != @form.index.slot(key)
      or not record.based_on.is_current(page)
      or touches_unseen(page, record, reply))
}

// Whether a reply would confirm, replace or erase an answer or a blank that wasn't shown.
spec fn touches_unseen<A: Owned + Copy + Equal>(
  page: Page<A>,
  record: PageRecord<A>,
  reply: Reply<A>,
) -> Bool {
  not record.showed(page.answer()) and match reply {
    :answer(answer) => page.answer() != some(answer)
    :confirm => true
    :skip => page.answer() is not none
  }
}

// Whether these are just the answers that make a page out of date. Another page's aren't compared.
spec fn Wizard.differs_in(
  self,
  key: StepKey,
  shown: PageRecord<A>?,
  reply: Reply<A>,
  changed: [StepKey],
) -> Bool {
  page = @page(key) else return false
  record = shown else return false
  if record.slot != @form.index.slot(key) { return changed.is_empty() }
  every other: StepKey {
    changed.has(other)
      == (record.based_on.has_changed(other, page)
        or (other == key and touches_unseen(page, record, reply)))
  }
}

// Whether what's kept for a page is based on just that page's dependencies, about the same people,
// and those are the ones that were shown, if that's known.
spec fn Wizard.is_based_on(self, page: Page<A>, shown: PageRecord<A>?) -> Bool {
  identical(filled(@form, @entries).entry(page.key)?.based_on, some(page.basis()))
    and if shown is some(record) { record.based_on.is_current(page) }
}

// Changes from the review

spec fn Wizard.is_changing(self) -> Bool { @change is some(change) and change.is_under_way }

// What a slot held when the change that's remembered began.
spec fn Wizard.began_with(self, slot: Slot) -> Entry<A>? {
  (try @change).began_with(@entries, slot)
}

// Whether a reply to a page has begun a change exactly if it should have, and from just the entries
// that there were before it.
spec fn Wizard.tracks_change(self, before: Wizard<A>, key: StepKey) -> Bool {
  slot = @form.index.slot(key)
  is_altered = before.entries.get(slot) != @entries.get(slot)
  if before.is_changing() { return @keeps_change(before, repeated: none) }
  if not is_altered { return @keeps_change(before, repeated: slot) }
  if not before.cursor.has_seen_review { return @change is none }
  @change is not none
    and @is_changing() == (@current() is not none)
    and every other: Slot { identical(@began_with(other), before.entries.get(other)) }
}

// Whether the same change is remembered, if any, and has only ended if this is the review. A slot
// whose entry has been repeated since the change ended need only go back to an equal one.
spec fn Wizard.keeps_change(self, before: Wizard<A>, repeated: Slot?) -> Bool {
  (@change is none) == (before.change is none)
    and @is_changing() == (before.is_changing() and @current() is not none)
    and every slot: Slot {
      identical(@began_with(slot), before.began_with(slot))
        or (slot == repeated and before.began_with(slot) == @began_with(slot))
    }
}
