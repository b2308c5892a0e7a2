# Notes

## Open questions
- Is a step that a condition reads also a dependency? The spec lists them separately, so it isn't: changing an age from 30 to 31 doesn't reopen the steps for adults, unless they declare that they depend on it.
- May someone pass an *optional* answer that is marked for confirmation? No. They have to confirm, change or skip it, or the result would either hold a doubtful answer or lose one silently.
- Should an invalid answer decide the route after it? It does, so the later pages don't vanish while it's corrected. But `items`, conditions and later validators are then given an answer that its own validator refuses, and if one of them panics on it, the draft can't be resumed. The alternative is to hide such an answer from them.
- Should an answer from an old tab be refused if its dependencies have changed since that page was drawn? It isn't, since `answer` and `confirm` aren't told what was shown. So 900 that was typed under GBP is taken as EUR, unmarked. The alternative is to pass them the dependencies that were shown.
- Should an app be able to erase answers for good? It can't. A removed person's answers stay in the draft, and go to whoever is next given that id. An answer that's changed or skipped may also stay there, as what another was based on. The alternative is a call that forgets what's set aside, as an exception to rule 3.

## Rules that must always hold
1. Nobody gets past a required step that they haven't finished.
2. The finished result has every answer on my live route, and nothing else.
3. An answer that was set aside isn't lost: it comes back when its branch does.
4. If something that my answer depended on has changed, I have to confirm it before I can finish.
5. After a change from the review page, I'm only taken to the steps that the change affected.
6. One person's answers never end up under another person.
7. Progress counts only what's really done, and never says 100% while there's something left to do.

## Other rules
- A dependency has changed if its answer is different, or if it has gained or lost one, as by leaving the route. Changing it back removes the mark.
- A change only spreads as far as answers really change. If C depends on B and B on A, then changing A marks B, and C is only marked if B's answer then changes.
- An answer that's invalid or waiting to be confirmed still decides the route after it.
- An answer that holds a NaN is refused, since it never equals itself.
- Jumping past an unanswered optional step skips it. A skipped step is offered again if its dependencies change.
- During a change from the review, Back retraces the steps that the change led through. From the first of them, or from the review itself, it goes to the previous step on the route.
- Reordering a list marks nothing, apart from the steps that depend on the list itself. But an answer becomes invalid if its validator refuses it in the new order.
- A section can't repeat over a list inside another section that repeats over the same list.
- Progress may go down, when a list turns out to have several items or a change reopens steps.
- A draft's answers to steps that the form no longer has are set aside. A step that was skipped, and is now required, is asked again.
- If a later form repeats a step over other lists, or nests them in another order, its pages are asked afresh. The earlier answers come back under a form that has the earlier lists. `set_aside()` gives each key once, and never one that's on the route.
- A draft that doesn't record its items' lists takes those of the first form that repeats the step as deeply.
- A page's dependencies, and the answers that a condition or a validator is given, are in the order of the route.
- A draft resumes on its page, or on the first one before it that isn't done. If its page has left the route, it resumes on the first that isn't done, or else on the review.
