part of wizard

// The pages that someone was allowed to pass are all done, once the unanswered ones are skipped.
proof fn passed_pages_are_done<A: Owned + Copy + Equal>(
  before: Filled<A>,
  after: Filled<A>,
  pages: [Page<A>],
  new_pages: [Page<A>],
  count: Int,
) {
  require 0 <= count <= min(pages.size, new_pages.size), can_pass(pages[..count])
  require identical(before.index, after.index), before.explains(pages), after.explains(new_pages)
  require every page in pages { page.reflects(before) }
  require every page in new_pages { page.reflects(after) }
  require every at in 0..count {
    new_pages[at].asks_the_same_as(pages[at]) and is_passed(pages[at], before, after)
  }

  claim is_done_before(new_pages, count)
}
