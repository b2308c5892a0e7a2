// The checks that a call makes before it changes anything.
part of wizard

// The position of a step that may be opened.
fn Wizard.reach(self, key: StepKey) -> Size fails Refusal {
  at = @live.pages.find_where(page => page.key == key) else fail :not_on_route(key)
  @check_way_to(at)
  at
}

fn Wizard.check_way_to(self, target: Size) fails Refusal {
  if @live.pages[..target].first_where(page => page.is_blocking()) is some(page) {
    fail :unfinished(page.key)
  }
}

// The furthest position that can be reached.
fn furthest<A: Owned + Copy + Equal>(pages: [Page<A>]) -> Size {
  pages.find_where(page => page.is_blocking()) else pages.size
}

// Refuses a reply to the page at a position, if that isn't as it was shown. A repeat gives the
// answer or the blank that the page has now, so it can't confirm or replace one that they didn't
// see.
fn Wizard.check_shown(self, at: Size, shown: PageRecord<A>?, is_repeat: Bool) fails Refusal {
  record = shown else return
  page = @live.pages[at]
  if record.slot != page.slot() { fail :out_of_date(page.key, []) }

  var changed = record.based_on.changes_in(page)
  if not is_repeat and not record.showed(page.answer()) { changed.push(page.key) }
  if not changed.is_empty() { fail :out_of_date(page.key, changed) }
}
