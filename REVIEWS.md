# Reviews

## 2027-01-08, a second review, at c0473a3
Three new bugs were found. The first two stop ordinary apps from being shipped. The package's own `stet release` passes, and shows neither.

**Tried,** where the review below didn't look
- Releasing outside apps: README.md's four examples, the demo, and small variations, against this version and earlier ones.
- Upgrading an app from four earlier versions, in the middle of a change, with records and floats as answers. Its drafts resumed correctly from JSON and bytes. From a version before 242f427, the app doesn't compile until it runs the `stet accept` command that's printed.
- Steps that read across lists, sections nested the other way round or three deep, and long chains of dependencies, with up to 2,400 pages. An answer took at most 12 ms, and each draft read back.
- Old pages, a dependency that moves to another list, and what Back's record keeps after erasing. The forecast, Back and `Form.new` were checked by reading, and showed no fault.

For bugs 1 and 2, make an app with `stet new app tool`, and delete its sample rules and tests. Run `stet add DIR forms/wizard`, put the input in src/main.stet, and run `stet accept` and `stet release`. Whether the package or the toolchain is at fault wasn't settled.

### Bug 1: an app whose form has no list can't be released
- **Input:** README.md's second, third or fourth example, or just this:
  ```stet
  import forms/wizard { Form, Step, StepKey, Wizard }

  fn main() {
    var session = Wizard.new(Form<Text>.new([:step(Step { id: "name" })]))
    session.answer(StepKey("name"), "Ann")
    Console.print("{session.progress()}")
  }
  ```
- **Right answer:** It's released. SPEC.md asks for a package that other programs import, and this app has no claims of its own.
- **What it did:** `release: FAILED: the claim at deps/forms.wizard/routes.stet:220 isn't proved`, because `Subject.inside` isn't, and nothing was built. The examples name that line or others in the package. The app's `stet prove` fails too, though `stet build` works.
- It also fails with `Int` answers, with a validator and a condition, and with `--fresh` or `--thorough`. It's released if the step is given `items`, as are README.md's first example and the demo, which have lists. It's released against 3e9b643, and fails against b952142, three commits later.

### Bug 2: an app whose answers can hold a float can't be released
- **Input:** README.md's first example, with `amount(F64)` for `amount(Int)`, and 900.5 for 900.
- **Right answer:** It's released, as it is with `Int`, and as it is against 3e9b643. README.md says that an answer is the app's own type, and names floats as tested.
- **What it did:** `release: FAILED: the claim at deps/forms.wizard/wizard.stet:521 isn't proved`, because `Index.slot` "may panic or never return". This form has a list, so avoiding bug 1 doesn't help. A second app, with hours as an F64, failed the same way at wizard.stet:602, and was released once they were an Int.

### Bug 3: an answer isn't marked when its dependency is now about someone else
- **Input:** `adults` and `children` each list the id 1. `age` repeats over adults, and a last step, `eligible`, depends on it. Answer age[1] with 17, and eligible with yes. Resume under a form where `age` repeats over children, and answer age[1], which is asked afresh, with 17.
- **Right answer:** `eligible` has to be confirmed, by rule 4 in NOTES.md. It has lost the adult's age and gained the child's, and NOTES.md counts either as a change.
- **What it did:** It went straight to the review. This takes the same id and an equal answer, so it's rare. It resembles the known fault, but involves no old page.

### More gaps for the owner to decide
Each was seen, and each is allowed by the rules as they're written. They follow the six below.

7. **An old review page can submit answers that it didn't show.** Show the review with an amount of 800, and change that to 8000 in another tab. `finish` returns 8000. Unlike a reply or `cancel`, it can't be given what was shown, and README.md's section on old pages doesn't mention it.
8. **A skip from an old page destroys an answer for good.** Before the review, draw a blank optional page, and answer it in another tab. Skipping the first page, with its record, is accepted. The answer is gone from the draft, and there's nothing to cancel. Like gap 1, it's because a record leaves out the page's own answer.
9. **Back's record can give away an erased answer, with no mark involved.** From the review, change `convicted` from yes to no, which leads to a new page, and erase. The draft has `"trail":[{"step":"convicted","items":[]}]`, which suggests that it was yes. README.md only warns of marks.

## 2027-01-08, at f7536be
No new bug was found. The fault that NOTES.md already names is still there.

**Tried**
- An outside app, with its own answer type, made 450,000 random calls on three versions of a form with nested lists, saving as JSON or bytes after each. Every answer had a serial number. None went to another person, counted as done under other dependencies, was lost from the route by erasing, or stayed in the JSON or came back after being erased.
- Drafts and lists as JSON, before and after erasing, with answers that are none, JSON null, empty, infinite, odd text, or records with defaults. All read back. A draft's JSON is refused if it's cut short anywhere.
- Four shapes of form, with up to 400 people and 2,000 pages. Removing half of the people took at most 6 ms, listing that 17 ms, and erasing 7 ms.
- The demo, with erasing in the middle of a change, a repeated name, bad UTF-8 and a huge number. A line of 5,000 bytes ends it with an error.

### Known bug: an adult's reply becomes a child's
- **Input:** `adults` and `children` each list the id 1, and `age` repeats over adults. Draw age[1], and keep its record. Resume under a form where `age` repeats over children. Answer age[1] with 40, handing in the record.
- **Right answer:** It's refused, by rule 6 in NOTES.md, since the page asked about the adult.
- **What it did:** It took 40 as the child's age, and went to the review.

### Gaps for the owner to decide
Each was seen, and each is allowed by the rules as they're written. The worst is first.
1. **An old page can confirm an amount that it didn't show.** The rent is 800 in GBP. Change to EUR, retype it as 950, and leave that page open. In another tab, cancel, and change to EUR again. Confirming the page that says 950, with its record, makes the rent 800 in EUR. A record leaves out the page's own answer. For the same reason, an old `people` page silently drops someone who was added in another tab, and erasing then deletes their answers.
2. **Erasing deletes answers that nobody took back, if their branch is only undecided.** Bob's pay is 700. A later form asks `works` first, and `pay` only after a yes. Erase to be rid of Ann before `works` is answered, and Bob's pay goes too. Without erasing, it comes back after a yes. README.md only warns of this in the middle of a change.
3. **A mark can give away an erased answer.** `offence` is asked if `convicted` is yes, and `statement` depends on it. Change `convicted` to no, and erase. The draft still has `"erased":[{"step":"offence","items":[]}]`, which shows that the answer was yes, until `statement` is dealt with.
4. **Cancelling can drop answers that its list never showed.** Add p2, and show the list. In another tab, give p2's name. `cancel` takes the old list as up to date, and the name is gone for good.
5. **Going back to the previous version loses marks.** The version before erasing (d747770) reads the JSON draft from gap 3, and can finish without `statement` being confirmed. README.md doesn't warn of this.
6. **An id that's used again gets the removed person's answers, with no mark,** unless they've been erased. An app that numbers people 1, 2, … gives a newcomer the pay of the last person who was removed.

### What's called proved
The claims bear out README.md, apart from two sentences, which the next commit corrects.
- That a mark stays after erasing, whatever changes next, is only tested. In a scratch copy, erasing was made to record only the dependencies that had lost their answers. Its claims were still proved, though a mark could then vanish without being confirmed. A test caught it.
- "A page only has an answer that was given about the same items of the same lists" is proved of answers that are already kept. It doesn't cover the reply in the known bug.
