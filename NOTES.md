# Notes

## Rules that must always hold
1. Nobody gets past a required step that they haven't finished, and cancelling gets them past no unfinished step at all.
2. The finished result has every answer on my live route, and nothing else.
3. An answer that was set aside comes back when its branch does. Only cancelling and erasing can drop it.
4. If something that my answer depended on has changed, or is now about someone else, I have to confirm it before I can finish.
5. After a change from the review page, I'm only taken to the steps that the change affected.
6. One person's answers never end up under another person, even from a page that was open when the form changed, if the app hands in its record.
7. Progress counts only what's really done, and never says 100% while there's something left to do.
8. When an app hands in what my page showed, my reply (an answer, a confirmation or a skip) is never taken as based on anything else, and never confirms, replaces or erases an answer that I didn't see. This is about replies, and not about `cancel` or `finish`.
9. A call that's refused as out of date changes nothing, and the same page, drawn afresh, isn't out of date.
10. Cancelling puts back exactly what I had when the change began, and keeps nothing that I entered since.
11. The list names every page that cancelling would add, remove or give another answer, and a preview tells the truth about the call.
12. Erasing removes every answer that I've taken back from my draft, for good, and never loses or alters one on my live route.

## Other rules
**Answers and marks**
- An answer is the same if it's `==`, as a Map in another order is.
- A dependency has also changed if it has gained or lost its answer, as by leaving the route. A mark names each key once, and goes when the dependency is changed back.
- A change only spreads as far as answers really change. If C depends on B and B on A, then changing A marks B, and C is only marked if B's answer then changes.
- Reordering a list marks nothing, apart from the steps that depend on the list itself. But an answer becomes invalid if its validator refuses it in the new order.
- An answer that's invalid or marked still decides the route after it, so later pages don't vanish while it's corrected.
- A page's dependencies, and the answers that a condition or a validator is given, are in the order of the route.
- A section can't repeat over a list inside another section that repeats over the same list.

**Moving**
- Jumping past an unanswered optional step skips it. A skipped step is offered again if its dependencies change, and after erasing, changing them back doesn't stop that.
- During a change from the review, Back retraces the steps that the change led through. From the first of them, from the review itself, or after cancelling, it goes to the previous step on the route.
- Progress may go down, when a list turns out to have several items or a change reopens steps.

**Old pages**
- A reply is refused first as off the route or past an unfinished step, even if its step has moved to other lists. Being out of date comes next, and any objection to the reply itself last.
- A page is out of date if a later form has added or dropped a dependency that has an answer, even if the page now depends on nothing. The order of a repeated step's answers doesn't count.
- In a record and in a list of differences, unanswered and skipped are the same blank.
- If a draft brings an answer that holds a NaN, a page that showed it can still replace it.

**Changes**
- A skip begins a change if its page had never been answered or skipped, as when a later form adds an optional step. Passing over such a page begins nothing, but cancelling takes that skip back too.
- A change that's undone by hand is still there to cancel, though its list is empty. The list is also empty when there's nothing to cancel.
- A change ends if its draft resumes on the review. One that has ended doesn't start again if its draft resumes on a page, as when a later form adds a step.

**Later forms**
- A draft resumes on its page, or on the first one before it that isn't done. If its page has left the route, it resumes on the first that isn't done, or else on the review.
- A draft's answers to steps that the form no longer has are set aside. A step that was skipped, and is now required, is asked again.
- If a later form repeats a step over other lists, or nests them in another order, its pages are asked afresh. The earlier answers come back under a form that has the earlier lists. `set_aside()` gives each key once, and never one that's on the route.
- In a draft that doesn't record its dependencies' lists, if a step had moved and only some of its pages had been answered again, a mark names those too.
