// What a page showed, which an app hands in with the reply to it.
import bytes { Bytes }
import json { Json }
import ./bases { Basis }
import ./pages { Page }
import ./slots { Slot }

pub type PageRecord<A: Owned + Copy + Equal> {
  // Which page it was, and whom it was about.
  internal readonly slot: Slot,
  internal readonly answer: A?,  // This is none if the page was unanswered or skipped.
  internal readonly based_on: Basis<A>,
}

pub PageRecord<A: Json> is Json
pub PageRecord<A: Bytes<For>> is Bytes
pub PageRecord is Equal

internal fn PageRecord.of(page: Page<A>) -> PageRecord<A> {
  PageRecord { slot: page.slot(), answer: page.answer(), based_on: page.basis() }
}

// Whether it showed this as the page's own answer. A draft may bring one that holds a NaN, and so
// never equals itself, and it has to be possible to replace that.
internal fn PageRecord.showed(self, answer: A?) -> Bool {
  @answer == answer or (@answer != @answer and answer != answer)
}
