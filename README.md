# wizard
This Stet package guides someone through a long form whose steps depend on earlier answers. You declare the steps and draw the pages. The package works out which pages apply, keeps people from passing one that they haven't finished, and gives you the answers at the end. When someone changes an answer from the final review page, it takes them only to the pages that the change affected.

Add it with `stet add DIR forms/wizard`, where DIR is this folder.

## Guiding someone through a form
Declare a `Form` once, and make a `Wizard` for each person who fills it in. Show the page that `current()` returns, and pass their reply to `answer`. When there's no current page they're on the review, where you list the answers and call `finish`.

```stet
import forms/wizard { Form, Page, Section, Step, StepKey, Wizard }

// An answer is your own type. A page with several fields would hold a record.
type Reply = yes | no | word(Text) | amount(Int) | people(List<Text>)

fn person_ids(reply: Reply) -> List<Text> { if reply is :people(ids) { ids } else { [] } }

// A real app would draw the page here, and wait for the reply.
fn ask(page: Page<Reply>) -> Reply {
  match page.key.step {
    "currency" => :word("GBP")
    "people" => :people(["p1", "p2"])
    "works" => if page.key.items == ["p1"] { :yes } else { :no }
    else => :amount(900)
  }
}

fn main() {
  form = Form<Reply>.new([
    :step(Step { id: "currency" }),
    :step(Step { id: "people", items: person_ids }),
    :section(Section {
      for_each: "people",
      parts: [
        :step(Step { id: "works" }),
        :step(Step { id: "pay", when: :equals("works", :yes), depends_on: ["currency"] }),
      ],
    }),
  ])

  var session = Wizard.new(form)
  while session.current() is some(page) { session.answer(page.key, ask(page)) }
  Console.print("{session.progress()}")  // 5 of 5

  // From the review page, they change the currency. Only the pay is asked again.
  session.go_to(StepKey("currency"))
  session.answer(StepKey("currency"), :word("EUR"))
  if session.current() is some(page) { Console.print("{page.key}") }  // pay[p1]
  session.confirm(StepKey("pay", ["p1"]))

  Console.print("{session.finish().all("pay")}")  // [amount(900)]
}
```

The pages that apply now are the *route*. If a page leaves the route, its answer is *set aside*, and comes back when the page does. If something that an answer depends on changes, the answer is *marked*, and has to be confirmed or given again.

To try a form at the terminal, run `stet build demo/main.stet -o tmp/demo`, and then `tmp/demo`.

### Declaring the form
| A `Step`'s field | What it does |
|-|-|
| `when` | Puts the step on the route only if a condition holds: `:answered(id)`, `:equals(id, answer)`, `:matches(id, function)`, `:computed(ids, function)`, or `:all_of`, `:any_of` or `:none_of` a list of conditions. |
| `depends_on` | Marks the answer when these steps' answers change. A step that `when` reads only counts if it's listed here too. |
| `is_required` | If false, lets the step be skipped. |
| `validate` | Is given an answer and its dependencies' answers, and says what's wrong. Without it, a step takes any case of your type. |
| `items` | Makes the step a list, by giving the ids of the items in its answer. |

A `Section` gives several parts one `when`, or repeats them `for_each` item of a list. Sections can nest, and several can repeat over one list. Inside those, a repeated step's id means the same item's answer. Elsewhere it means every item's, so `:equals("works", :yes)` there asks whether anyone works.

- A part may only refer to earlier steps. `Form.new` fails with a `FormError` if one doesn't, or if an id is used twice.
- **Give each item an id that stays with it,** and not its position. An id that's used again gets its old answers back, unless they've been erased.
- **Write `items`, conditions and validators to cope with any answer.** One from a draft reaches them even if its own step now refuses it.

### The calls
| Call | What it does |
|-|-|
| `route()`, `reachable()` | Return the route's pages, and those that can be opened now. |
| `answer(key, answer)`, `confirm(key)`, `skip(key)` | Give, keep or remove a page's answer, and move on. These three are the *replies*. |
| `back()`, `go_to(key)`, `go_to_review()` | Move without changing an answer. |
| `progress()` | Prints as "2 of 6", "2 of up to 6" or "2 of about 6", and has a `percent()`. |
| `set_aside()` | Lists the pages whose answers are set aside. |
| `can_finish()`, `finish()` | Say whether the form is complete, and return the `Answers` on the route. |
| `draft()`, `Wizard.resume(form, draft)` | Save and carry on, even if the form has changed since. |

A call that isn't allowed fails with a `Refusal`. A page's `status` is `:unanswered`, `:answered(answer)`, `:skipped` or, if it's marked, `:needs_confirmation(answer, changed)`. It's `:invalid(answer, reason)` if the form no longer takes the answer.

You can write a `Draft` as JSON or bytes if your answer type allows it, and the same goes for the records and lists below. A draft also holds answers that were set aside or overwritten, so **keep it private, and submit only what `finish` returns.**

Each reply or jump works out the whole route again, which takes about a millisecond for 1,000 pages. Each page keeps a copy of its dependencies' answers, so a repeated step that depends on a whole list grows with the square of its length. With 250 items that each depend on 250 answers, a reply takes about 40 ms and the draft is 2 MB.

## Pages that go out of date
**If answers can change while a page is open, hand in what the page showed.** Every web app needs to, since a second tab or the Back button can submit an old page, and so does an app with several windows or devices. Keep `page.record()` when you draw the page, and pass it to the reply as `shown`.

```stet
import forms/wizard { Form, PageRecord, Step, StepKey, Wizard }
import json

fn main() {
  var session = Wizard.new(Form<Text>.new([
    :step(Step { id: "currency" }),
    :step(Step { id: "pay", depends_on: ["currency"] }),
  ]))
  session.answer(StepKey("currency"), "GBP")

  // One request draws the pay page, and sends the record with it, as in a hidden field.
  page = session.current() else return
  hidden_field = json.encode(page.record())

  // Another tab changes the currency.
  session.answer(StepKey("currency"), "EUR")

  // A later request takes the reply from the page that still says pounds.
  shown = json.decode<PageRecord<Text>>(hidden_field)
  session.answer(StepKey("pay"), "900", shown) catch refusal {
    // the page for pay is out of date: currency changed after it was shown
    Console.print("{refusal}")
  }
}
```

If the page is no longer as it was shown, the reply fails with `:out_of_date(key, changed)`, and you should draw the page again. `changed` names the dependencies that differ, and has `key` itself if the page's own answer does. It's empty if the record is another page's, or a later form has moved the step to other lists. Don't offer that reply again, since it may be about someone else.

A change that was undone doesn't count, and a double click is harmless.

- **With no record, nothing is checked.** So refuse a request whose record is missing or can't be read, and don't pass on the none from `try_decode`.
- Keep a record for each page that you draw, and not one for the session. It holds answers, so keep it as private as the page.
- **`finish` takes no record.** It returns the present answers, which an old review page may not have shown.

## Listing and cancelling a change
Once someone has seen the review, a *change* begins with the first reply that alters an answer or what it's based on. It's under way until they're next on the review. `changes()` lists what it did, and `cancel()` takes it back. `preview_answer` and `preview_skip` take the same arguments as their replies, and list what those would do without making them.

```stet
import forms/wizard { Difference, Form, Step, StepKey, Wizard }

fn summary(differences: [Difference<Text>]) -> Text {
  differences.map(each => "{each.key} {each.kind}").join(", ")
}

fn main() {
  var session = Wizard.new(Form<Text>.new([
    :step(Step { id: "currency" }),
    :step(Step { id: "rent", depends_on: ["currency"] }),
  ]))
  session.answer(StepKey("currency"), "GBP")
  session.answer(StepKey("rent"), "800")

  // On the review, warn them of what a new currency would do.
  preview = session.preview_answer(StepKey("currency"), "EUR")
  Console.print(summary(preview))  // currency changed, rent reopened

  // They go ahead, and retype the rent.
  session.answer(StepKey("currency"), "EUR")
  session.answer(StepKey("rent"), "950")
  shown = session.changes()
  Console.print(summary(shown))  // currency changed, rent changed

  // They think better of it. Handing in the list refuses the call if it's no longer what they saw.
  session.cancel(shown)
  Console.print("{session.finish().by_key.values()}")  // ["GBP", "800"]
}
```

Each `Difference` in a list has a page's `key` and a `kind`. The page was `:added` to the route, `:removed` from it, `:changed` to another answer, or `:reopened`, which means that it was done and now isn't. A changed page has its answers in `before` and `after`, and a removed one has `before`. The list follows the route, with the removed pages last.

`can_cancel()` is true while a change is under way, and on the review after one. Cancelling leaves them on the first page that isn't done, or else on the review.

- **Cancelling drops what was entered during the change, for good.** Only the last change is remembered.
- **If answers can change while a list is showing, pass the list to `cancel`.** It fails with `:list_out_of_date` if the list is now different. With no list, nothing is checked.
- A list doesn't show all that cancelling drops. It leaves out an added page's answer, a confirmation, and pages that are on neither route, so it can be empty when there's something to cancel.
- **A draft keeps what a change overwrote,** even by a skip, until the next change begins, this one is cancelled, or you erase. There's no time limit, and `finish` doesn't remove it. An old answer can stay longer still, as what another was based on.
- A change adds one copy of each answer that it overwrote to the draft, with what that was based on, and the key of each that it added.

## Erasing what has been taken back
When someone asks you to delete what they've taken back, call `erase_taken_back()`, and save the new draft over the old one. The only answers left in it are the present ones on the route. You can call it at any point, and the package never calls it by itself.

```stet
import forms/wizard { Form, Step, StepKey, Wizard }
import json

fn main() {
  var session = Wizard.new(Form<Text>.new([
    :step(Step { id: "has_partner" }),
    :step(Step { id: "partner", when: :equals("has_partner", "yes") }),
  ]))
  session.answer(StepKey("has_partner"), "yes")
  session.answer(StepKey("partner"), "Ann")

  // The name is only set aside, in case its page comes back.
  session.answer(StepKey("has_partner"), "no")
  Console.print("{json.encode(session.draft()).contains("Ann")}")  // true

  session.erase_taken_back()
  Console.print("{json.encode(session.draft()).contains("Ann")}")  // false
}
```

- **It can't reach the drafts, records and lists that you've already stored or sent.** Delete those yourself, along with any backups.
- **It erases all that's off the route, even if nobody took it back.** That includes a step that a later form dropped or moved, and a branch that's closed for now, in the middle of a change. It also includes a branch that's only undecided, as when a later form adds a question before it. If such a page comes back, it's unanswered.
- It forgets the last change, even one that's under way, so there's nothing to cancel.
- A marked answer still has to be confirmed. Once a dependency's earlier answer is gone, changing it back no longer removes the mark.
- **An earlier yes or no can still be guessed.** A mark says which steps changed, until it's dealt with. The draft's record for Back can give that away too, since it names the pages that a change led through.
- In a mark, a page that's off the route loses its items, so `pay[p1]` becomes `pay`. Don't assume that those keys have items.

## Releasing an app
An app with no claims of its own can be released with any form and any type of answer. One that has a claim also proves some of the package's again, which takes a minute or two. That works for each example on this page, and for floats, but it isn't certain to for every app. These are known not to be released:
- An app that has a claim and erases, if its answer type both contains itself and holds floats, as `type Reply = amount(F64) | several(List<Reply>)` does. The same goes for a type that contains itself through a Map.
- An app that says `must not panic`, since some of the package's checks are made at run time. `must only panic explicitly` is fine.

## What's proved
Stet's prover has shown the following for every form whose answers are `Int`s, whatever its conditions, validators and lists do.

**The route**
- The route has just the pages that the form asks for, in order, and none twice. Each is required, validated and given its dependencies as its step declares.
- Conditions and dependencies only see answers from earlier on the route. Inside a repeated section, they never see another item's answers from that list.
- Nobody can get past a required page that they haven't finished, or past an answer that's marked or invalid. Every page up to the first of those can be opened, and `finish` succeeds exactly when nothing is in the way.
- The result has every answer on the route, and no other.
- Progress counts just the route's answered and skipped pages, and 100% means that they're all done.

**Answers**
- An answer only changes by a reply to its own page, or by cancelling or erasing. Otherwise it's kept, even across a draft and another form. It's shown when its page is on the route, and listed as set aside when that key isn't.
- An answer stays with the same items of the same lists, even if the form changes.
- An answer is marked exactly if its dependencies have changed since it was last given or confirmed, and the mark names just those. A dependency that's now about another list's item has changed. Less is proved of a mark that was there at an erasing, as it says below.

**Replies**
- A page that can be opened, and isn't out of date, takes any valid answer and no other. Its answer can be confirmed exactly if it's still valid, and it can be skipped exactly if it's optional. A call that's refused changes nothing.
- A reply leaves its page done, and moves to the next. Once the review has been seen, it moves instead to the first page that isn't done, or to the review. That page is new, wasn't done before, or has dependencies that differ, if only in their order.
- `go_to` and `go_to_review` land where they're asked to, and `back` moves to an earlier page if there is one.
- With a record, a reply to a page that can be opened is refused as out of date exactly if the page's dependencies, its own answer or whom it's about differ from what was shown. The refusal names the answers that differ. The page's own answer doesn't count against a reply that gives it again, or that skips a page that's now blank.
- So a reply with a record never confirms, replaces or removes an answer that its page didn't show. A page that has just been drawn is never out of date.

**Changes**
- A change begins just when the section on changes says, and lasts until the review unless it's cancelled or erased. A draft keeps what it overwrote.
- There's something to cancel exactly while a change is under way, or on the review if the last one is remembered. `cancel` is then refused only if its list is out of date, which a fresh list never is.
- Cancelling puts back every answer and skip, with what it was based on, and keeps no other. If an equal answer was given after the change ended, such as a Map in another order, that one may stay.
- `changes()` lists just the pages that cancelling would add, remove, give another answer or leave done again, each once and with the right kind and answers. A preview lists just what its reply would do, or gives the same refusal.

**Erasing**
- Afterwards, every answer in the draft is the present answer of a page on the route. No change is remembered, and no mark names an item of a page that's off the route.
- The route keeps its pages and their answers, and each is still unanswered, answered, skipped, invalid or marked. They stay on the same page, and can reach and finish just what they could before.

The proofs take the definitions of what a form asks for as right. Those are declared.stet, `Condition.is_met` and `Step.accepts`. They don't rule out a panic, since some lookups, indexes and recursion depths are only checked at run time. Nor can they tell if you use one id for two people.

## What's only tested
- Answers of other types than `Int` are only tested, apart from some proofs for the demo's form. A NaN is refused.
- Which forms `Form.new` accepts is only tested, apart from its refusing a repeated id or a list inside itself.
- So are the wording of messages, and which `Refusal` a call gives, apart from `:out_of_date` and those of `cancel`.
- So are the page that `back` or `resume` lands on, and that only the optional steps that were passed count as skipped.
- So are the forecast of steps to come, and that progress reaches 100%.
- So are the order of a list of differences, and how little a change adds to a draft.
- After erasing, it's only tested that a mark stays through later changes, which dependencies it names, that erasing again does nothing more, and that the draft's JSON and bytes hold no erased answer.
- Writing and reading drafts, records and lists is only tested. So is whom an earlier version's draft is taken to be about, and that it opens with the same marks.

Besides examples, the tests compare the package with a plain model, on random forms and random use. Scripts run the examples on this page, and release them as apps.

## Upgrading from an earlier version
Earlier drafts still open, and some of them lack what later versions record.
- **A draft may not say which lists its items were in.** It takes those of the first form that repeats the step as deeply.
- **A draft may not say which lists its dependencies were in.** They're worked out when it's first resumed, from the lists that it has those answers under. If a step had already moved and been answered again, the draft can't tell which list was meant, and takes that form's. An answer that was about the other list's item then isn't marked while the two answers are equal. Nor is it if the earlier version had erased the other's. To avoid that, resume and save such drafts under their own form, with this version, before you move a step.
- A draft from before changes were remembered has nothing to cancel.
- **If your app passed `page.dependencies` as `shown`,** pass `page.record()` instead, and keep it as a `PageRecord<A>`. An earlier record can't be read, so draw its page again. Also expect `changed` to have `key` itself, or to be empty.
- **Going back to a version from before erasing isn't safe.** It loses the marks of an erased draft, so someone could finish without confirming those answers.
