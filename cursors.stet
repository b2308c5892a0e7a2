// Where someone is on a route, and where they go next.
import ./pages { Page }

pub data Cursor {
  // The index of the current page. The review comes after the last one.
  position: Size = 0,
  has_seen_review: Bool = false,
  // The positions that led here since the review was left, for going back.
  trail: List<Size> = [],
}

pub spec fn is_done_before<A: Owned + Copy + Equal>(pages: [Page<A>], position: Int) -> Bool {
  position <= pages.size and every at in 0..position { pages[at].status is :answered(_) | :skipped }
}

// Moves to the target, or to the first page that isn't done if that comes sooner.
pub fn Cursor.move_toward<A: Owned + Copy + Equal>(edit self, target: Size, pages: [Page<A>]) {
  claim @position <= target and is_done_before(pages, @position)
  claim @position == min(target, pages.size) or not pages[@position].is_done()

  position = min(target, pages.find_where(page => not page.is_done()) else pages.size)
  @position = position
  @trail.retain(earlier => earlier < position)
  if position == pages.size {
    @has_seen_review = true
    @trail.clear()
  }
}

// Moves on from a page that has just been done.
pub fn Cursor.advance<A: Owned + Copy + Equal>(edit self, from: Size, pages: [Page<A>]) {
  if @has_seen_review {
    @trail.retain(earlier => earlier < from)
    @trail.push(from)
    @move_toward(pages.size, pages)
  } else {
    @move_toward(from + 1, pages)
  }
}

pub fn Cursor.previous(self) -> Size? { @trail.last() else Size.of(@position - 1) }
