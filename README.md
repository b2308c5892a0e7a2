# wizard
A Stet package that guides someone through a long form whose steps depend on earlier answers. You declare the steps and draw the pages. It works out the live route, sets aside answers that no longer apply, and brings them back when their branch returns. After a change from the review page, it revisits only the steps that the change affected, and can list what the change did or cancel it. On request, it erases the answers that someone has taken back.

Add it with `stet add DIR forms/wizard`, where DIR is this folder.

```stet
import forms/wizard { Form, Section, Step, StepKey, Wizard }

// An answer is your own type. A page with several fields would hold a record.
type Reply = yes | no | word(Text) | amount(Int) | people(List<Text>)

fn person_ids(reply: Reply) -> List<Text> { if reply is :people(ids) { ids } else { [] } }

fn main() {
  form = Form<Reply>.new([
    :step(Step { id: "currency" }),
    :step(Step { id: "people", items: person_ids }),
    :section(Section {
      for_each: "people",
      parts: [
        :step(Step { id: "works" }),
        :step(Step { id: "pay", when: :equals("works", :yes), depends_on: ["currency"] }),
      ],
    }),
  ])

  var session = Wizard.new(form)
  session.answer(StepKey("currency"), :word("GBP"))
  session.answer(StepKey("people"), :people(["p1", "p2"]))
  Console.print("{session.progress()}")  // 2 of up to 6

  session.answer(StepKey("works", ["p1"]), :yes)
  session.answer(StepKey("pay", ["p1"]), :amount(900))
  session.answer(StepKey("works", ["p2"]), :no)

  // From the review page, change the currency. Only the pay is asked again.
  session.go_to(StepKey("currency"))
  session.answer(StepKey("currency"), :word("EUR"))
  if session.current() is some(page) { Console.print("{page.key}") }  // pay[p1]
  session.confirm(StepKey("pay", ["p1"]))

  Console.print("{session.finish().all("pay")}")  // [amount(900)]
}
```

demo/ has a form to fill in at the terminal. Build it with `stet build demo/main.stet -o tmp/demo`, and run `tmp/demo`. There, `/changes` lists what a change did, `/cancel` cancels it, and `/erase` erases what has been taken back.

## Declaring a form
A part may only refer to steps before it. `Form.new` fails with a `FormError` if one doesn't, or if an id is used twice.

| A `Step`'s field | What it does |
|-|-|
| `when` | Puts the step on the route only if a condition holds: `:answered(id)`, `:equals(id, answer)`, `:matches(id, function)`, `:computed(ids, function)`, or `:all_of`, `:any_of` or `:none_of` a list of conditions. |
| `depends_on` | Marks the answer for confirmation when these steps' answers change, or a later form makes them about another list's items. A step that `when` reads isn't a dependency unless it's listed here too. |
| `is_required` | If false, lets the step be skipped. |
| `validate` | Is given an answer and the dependencies' answers, and says what's wrong. Without it, a step takes any case of your type. |
| `items` | Makes the step a list, by giving the ids of the items in its answer. To add or remove a person, answer the step again. |

A `Section` gives several parts one `when`, or repeats them `for_each` item of a list. Sections can nest, and several can repeat over one list. Inside those, a repeated step's id means the same item's answer. Elsewhere it means every item's, so `:equals("works", :yes)` there asks whether anyone works.

**Give each item an id that stays with it,** and not its position. Answers are kept under the id, so an id that's used again gets its old answers back, unless they've been erased.

**Write `items`, conditions and validators to cope with any answer.** One from a draft reaches them even if its own step's validator now refuses it.

## Using a wizard
| Call | What it does |
|-|-|
| `current()` | Returns the `Page` to show, or none on the review page. |
| `route()`, `reachable()` | Return the live route's pages, and those that can be opened now. |
| `progress()` | Returns how many steps are done, on the route and still possible. It prints as "2 of 6", "2 of up to 6" or "2 of about 6", and has a `percent()`. |
| `set_aside()` | Lists the steps whose answers are kept off the route. |
| `answer(key, answer)`, `confirm(key)`, `skip(key)` | Give, keep or erase a reachable step's answer, and move on. Each can also take `shown`, to refuse a page that's out of date. |
| `preview_answer(key, answer)`, `preview_skip(key)` | List what the call would do, without making it. Each can also take `shown`. |
| `changes()`, `can_cancel()`, `cancel()` | List what a change from the review did, say whether there's one to cancel, and cancel it. |
| `erase_taken_back()` | Erases every answer in the draft but the present ones on the route. |
| `back()`, `go_to(key)`, `go_to_review()` | Move without changing an answer. |
| `can_finish()`, `finish()` | Say whether the form is complete, and return the `Answers` on the live route. |
| `draft()`, `Wizard.resume(form, draft)` | Save and carry on, even if the form has changed since. |

A page's `status` is `:unanswered`, `:answered(answer)`, `:skipped` or `:needs_confirmation(answer, changed)`. It's `:invalid(answer, reason)` if the form no longer takes the answer, as may happen to one from a draft. A call that isn't allowed fails with a `Refusal`.

A `Draft` can be written as JSON or bytes if your answer type can. It holds answers that were set aside, those that the last change overwrote, and earlier values of dependencies, so keep it private and submit only what `finish` returns. `erase_taken_back` removes all three.

**A draft from an earlier version doesn't say which lists its dependencies were in.** They're worked out when it's first resumed, from the lists that it has those answers under. If it has them under several, because the step had already moved and been answered again, it can't tell which was meant, and takes that form's. An answer that was about the other list's item then isn't marked while the two answers are equal. Nor is it if the earlier version had erased the other's. To avoid that, resume and save such drafts under their own form, with this version, before you move a step.

Each answer or jump works out the whole route again, which takes about a millisecond for 1,000 pages. Each page keeps a copy of its dependencies' answers, so a repeated step that depends on a whole list costs time and space in proportion to the square of its length. With 250 items that each depend on 250 answers about another list, an answer takes about 40 ms and the draft is 2 MB.

## Listing and cancelling a change
Once the review has been seen, a change begins with the first answer, confirmation or skip that alters an answer or what it's based on. It's under way until they're next on the review.

```stet
import forms/wizard { Difference, Form, Step, StepKey, Wizard }

fn summary(differences: [Difference<Text>]) -> Text {
  differences.map(each => "{each.key} {each.kind}").join(", ")
}

fn main() {
  var session = Wizard.new(Form<Text>.new([
    :step(Step { id: "currency" }),
    :step(Step { id: "rent", depends_on: ["currency"] }),
  ]))
  session.answer(StepKey("currency"), "GBP")
  session.answer(StepKey("rent"), "800")

  // On the review, warn them of what a new currency would do.
  preview = session.preview_answer(StepKey("currency"), "EUR")
  Console.print(summary(preview))  // currency changed, rent reopened

  // They go ahead, and retype the rent.
  session.answer(StepKey("currency"), "EUR")
  session.answer(StepKey("rent"), "950")
  shown = session.changes()
  Console.print(summary(shown))  // currency changed, rent changed

  // They think better of it. Handing in the list refuses the call if it's no longer what they saw.
  session.cancel(shown)
  Console.print("{session.finish().by_key.values()}")  // ["GBP", "800"]
}
```

`cancel()` takes back the change that's under way, or on the review, the last one. Otherwise it fails with `:nothing_to_cancel`. Every answer, skip and mark goes back to how it was when the change began, on the route or set aside, and **what was entered since is dropped for good.** They land on the first page that isn't done, or else on the review. Only one change is remembered, and cancelling forgets it.

`changes()` compares the route as cancelling would leave it with the route now, and is empty if there's nothing to cancel. A preview compares the route now with the one that its call would leave. It works before the review too, and is refused just as the call would be. Both give at most one `Difference` for each `key`, in the route's order, and then the removed pages in their earlier order.

| Its `kind` | The page | Its answers |
|-|-|-|
| `:added` | Has joined the route. | |
| `:removed` | Has left the route. | `before` is any that it had. |
| `:changed` | Has another answer. | They're `before` and `after`, and a blank is none. |
| `:reopened` | Has the same answer, but was done and now isn't. | |

- **If answers can change while a list is showing, pass it to `cancel`.** If there's something to cancel but the list is now different, that fails with `:list_out_of_date`, and you should show it again. A list can be written as JSON or bytes whenever a draft can. As with a page's record, below, none means that nothing is checked.
- The list doesn't show all that cancelling drops. It leaves out an added page's answer, a confirmation, and pages that are on neither route. So it can be empty when `can_cancel()` is true.
- **A draft keeps the answers that a change overwrote until the next change begins, this one is cancelled, or the app calls `erase_taken_back`.** That includes one that was erased by a skip. There's no time limit, and reaching the review or calling `finish` doesn't remove them. One can stay even longer, as what another answer was based on.
- A draft grows by one copy of each answer that the change overwrote, with what it was based on, and by the key of each that it added.
- A change survives saving and resuming, even under another form. A draft from before this feature has nothing to cancel.

## Erasing what has been taken back
When someone asks for what they've taken back to be deleted, call `erase_taken_back()`, and save the new draft over the old one. Afterwards, the only answers in the draft are the present ones on the live route. The package never makes this call by itself.

```stet
import forms/wizard { Form, Step, StepKey, Wizard }
import json

fn main() {
  var session = Wizard.new(Form<Text>.new([
    :step(Step { id: "has_partner" }),
    :step(Step { id: "partner", when: :equals("has_partner", "yes") }),
  ]))
  session.answer(StepKey("has_partner"), "yes")
  session.answer(StepKey("partner"), "Ann")

  // The name is only set aside, in case its page comes back.
  session.answer(StepKey("has_partner"), "no")
  Console.print("{json.encode(session.draft()).contains("Ann")}")  // true

  session.erase_taken_back()
  Console.print("{json.encode(session.draft()).contains("Ann")}")  // false
}
```

**It can't reach the drafts, page records and lists of differences that your app has already stored or sent.** Delete those yourself, along with any backups. Resuming an earlier draft brings its answers back.

- It erases every answer and skip that's off the route, whether its branch closed, its item was removed, or a later form dropped or moved its step. That includes a branch that's only closed for now, in the middle of a change. If the page comes back, it's unanswered.
- It forgets the last change and what that overwrote, even if it's under way, so there's nothing to cancel. The next change begins as usual.
- It erases the earlier values of dependencies, but **an answer that was marked still has to be confirmed.** Once the earlier value is gone, changing it back no longer removes the mark.
- A mark still says which steps changed, so the earlier answer to a yes-or-no question can be guessed until the mark is dealt with. In its `changed`, a page that's off the route loses its items, so `pay[p1]` becomes `pay`. Don't assume that those keys have items.
- It can be called at any point, and leaves them on the same page. Calling it again does nothing more.

## Pages that go out of date
**If answers can change while a page is open, hand in what the page showed.** Every web app needs to, since a second tab or the Back button can submit an old page, and so does one with several windows or devices. An app that shows one page at a time and draws it after each call, as the demo does, needn't.

A page's `record()` is a `PageRecord` of what it shows. Keep it when you draw the page, and pass it to `answer`, `confirm` or `skip` as `shown`. It can be written as JSON or bytes whenever a draft can.

```stet
import forms/wizard { Form, PageRecord, Step, StepKey, Wizard }
import json

fn main() {
  var session = Wizard.new(Form<Text>.new([
    :step(Step { id: "currency" }),
    :step(Step { id: "pay", depends_on: ["currency"] }),
  ]))
  session.answer(StepKey("currency"), "GBP")

  // One request draws the pay page, and sends the record with it, as in a hidden field.
  page = session.current() else return
  hidden_field = json.encode(page.record())

  // Another tab changes the currency.
  session.answer(StepKey("currency"), "EUR")

  // A later request takes the reply from the page that still says pounds.
  shown = json.decode<PageRecord<Text>>(hidden_field)
  session.answer(StepKey("pay"), "900", shown) catch refusal {
    // the page for pay is out of date: currency changed after it was shown
    Console.print("{refusal}")
  }
}
```

If the page is no longer as it was shown, the call and its preview fail with `:out_of_date(key, changed)`, and you should draw the page again.

| What's different | `changed` |
|-|-|
| A dependency's answer is another, is gained or lost, or is now about another list's item. | Has the dependency's key. |
| The page's own answer is another. Unanswered and skipped are the same blank. | Has `key`. |
| A later form repeats the step over other lists, or nests them in another order. Or the record is another page's. | Is empty. Don't offer the reply again, since it may be about someone else. |

A change that was undone doesn't count, nor does the order of a repeated step's answers. **A double click is harmless,** since the page's own answer doesn't count against giving the answer that it has now, or skipping it when it's blank now. A page that's off the route or past an unfinished one is refused as that first. Any objection to the reply itself comes last.

- **With no record, nothing is checked,** and a reply is taken as based on the present dependencies, and as about the present form's lists. So refuse a request whose record is missing or can't be read, and don't pass on the none from `try_decode`.
- **Keep a record for each page that you draw.** One for the whole session would be replaced by the next tab. It holds answers, so keep it as private as the page.
- **If your app passed `page.dependencies` as `shown`,** pass `page.record()` instead, and keep and read it as a `PageRecord<A>` and not an `Answers<A>`. A record in the earlier form can't be read, so draw its page again. Also expect `changed` to have `key` itself, or to be empty.

## Releasing an app
An app with no claims of its own can be released with any form and any type of answer, since it doesn't have to prove the package's.

An app that has any claim also proves some of the package's again, for its own types and functions, which takes a minute or two. That goes through for each example on this page, for forms with no list, and for floats, but it isn't certain to for every app. These are known not to be released:
- An app with a claim that calls `erase_taken_back`, if its answer type both contains itself and holds floats, as `type Reply = amount(F64) | several(List<Reply>)` does. The prover knows too little about `==` on such a type.
- An app that says `must not panic`, since the package has guards and recursion that are only checked at run time. `must only panic explicitly` is fine.

## What's proved
**The route**
- The route has just the pages that the form asks for, in order: one for each step whose conditions hold, for each item of the lists around it. Conditions only see the answers on earlier pages of the route.
- A page is required exactly if its step is. Its dependencies are the earlier pages' answers to the steps in `depends_on`, and it only counts as answered if its answer is valid.
- No two pages share a key. Inside a section that repeats over a list, conditions and dependencies never see the answers about another item of that list.
- An answer that has been accepted stays with the same items of the same lists, even if the form changes. A reply with a record is only accepted about the items and lists that its page was drawn for.

**Answers**
- An answer is only added, changed or erased by a call that names its page, or by `cancel` or `erase_taken_back`. Whenever that page is on the route, it has the answer.
- An answer is marked for confirmation exactly if its dependencies differ from when it was last given or confirmed, and `changed` lists just those. One that's now about another list's item differs, even with the same id and an equal answer. For an answer that was marked when the app erased, less is proved: see Erasing, below.
- `set_aside()` lists just the keys that have an answer and are off the route. Making a draft and resuming it keeps every answer and what it was based on, even under another form. It only adds the lists that an earlier version didn't record.
- The result has each answer on the route, and no other. Its `get` and `all` give only the answers to the step and items that you ask for.

**Calls**
- Nobody can open, answer or be on a page that's past an unfinished required one, or past an answer that's marked as invalid or for confirmation. `reachable()` lists all the pages that aren't past one of those, and `finish` succeeds exactly when the route has none.
- If you pass `shown`, then `answer`, `confirm` and `skip` are refused as out of date exactly if the page is reachable, and the record is of another page or other lists, or its dependencies differ from those shown, or its own answer does and the reply doesn't just repeat the present answer or blank. The refusal names the page and just what differs. A page that has just been drawn is never out of date.
- A reply that's accepted is based on just the dependencies in `shown`. It never confirms, replaces or erases an answer that the page didn't show, however old the page is.
- On a reachable page that isn't out of date, `answer` is accepted exactly if the answer is valid, `confirm` if the page has an answer that's still valid, and `skip` if it's optional. Each leaves that page done.
- They then move to the next page. Once the review has been seen, they move to the first page that isn't done, or else to the review. That page is always new to the route, wasn't done before, or depends on something that has changed.
- `go_to` and `go_to_review` land where they're asked to. `back` moves to an earlier page, unless it's on the first.
- A call that's refused changes nothing.
- Progress counts just the route's answered and skipped steps, and 100% means that all of the route is done.

**Changes**
- Once the review has been seen, a change begins exactly when none is under way and a reply alters an answer, a skip or what one is based on. Unless it's cancelled or erased, it ends exactly on reaching the review. Making a draft and resuming it keeps what the change overwrote.
- There's something to cancel exactly if a change is under way, or this is the review and the last one is remembered. `cancel` is refused if there isn't, or if it's given a list that differs from the present one, and is otherwise accepted. A fresh list is never out of date.
- Cancelling puts back every answer and skip, with what it was based on, keeps no other, and forgets the change. It lands on the first page that isn't done, or else on the review. An answer that was given again after the change ended need only be `==` to the earlier one, as a Map in another order is.
- `changes()` lists just the pages that differ from the route that `cancel` then leaves, each once, with the right kind and answers. It's empty if there's nothing to cancel. A preview does the same for its call, or gives the same refusal.

**Erasing**
- Afterwards, nothing is kept for a page that's off the route, and no change is remembered. Every answer that's left, including those that others are based on, is the present answer of a page on the route. A mark names no item of a page that's off the route.
- The route has the same pages, with the same answers and dependencies, and each is still unanswered, answered, skipped, invalid or marked, as it was. They're on the same page, and can reach and finish just what they could before.
- So an answer that was marked is still marked straight after erasing. That the mark then stays until it's dealt with, even if its dependencies change again, is only tested.

**Where the proofs stop.** They take as right the definitions of what a form asks for, which are declared.stet, `Condition.is_met` and `Step.accepts`. They cover `Int` answers with any validators, lists and conditions, and the demo's form. They don't rule out a panic, since some lookups, indexes and recursion depths are only checked at run time. Answers are kept apart by ids, so nothing stops an app from using one id for two people in a list. If a draft is from a version of this package that didn't record lists, its items are taken to be in the form's present lists.

**The rest is only tested:**
- which forms `Form.new` accepts, apart from its refusing an id that's used twice or a list inside itself
- which `Refusal` a call gives, apart from `:out_of_date` and those of `cancel`, and the wording of messages
- which page `back` and `resume` land on, and that only the optional steps that were passed count as skipped
- the order of a list of differences, and how little a change adds to a draft
- which dependencies a mark names after erasing, that erasing again does nothing more, and that no trace of an erased answer is in a draft's JSON or bytes
- the forecast of steps to come, and that progress reaches 100%
- which lists the dependencies in an earlier version's draft are taken to be in, and that it opens with the same marks
- writing a draft, a page's record or a list of differences as JSON or bytes, and reading it back, including a draft from an earlier version
- other types of answer, such as floats, where a NaN is refused

Besides examples, the tests compare the package with a plain model, on random forms and random use, including replies from old pages, cancelling from old lists, erasing, and drafts that are resumed under a changed form, or one whose steps have moved to other lists. test/readme.sh runs the examples on this page, and test/release.sh releases them and some other apps. slow/release_with_claim.sh does the same with a claim in each app. Run it by hand after changing a claim or a proof.
