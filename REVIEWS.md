# Reviews

## 2027-01-08, at f7536be
No new bug was found. The fault that NOTES.md already names is still there.

**Tried**
- An outside app, with its own answer type, made 450,000 random calls on three versions of a form with nested lists, saving as JSON or bytes after each. Every answer had a serial number. None went to another person, counted as done under other dependencies, was lost from the route by erasing, or stayed in the JSON or came back after being erased.
- Drafts and lists as JSON, before and after erasing, with answers that are none, JSON null, empty, infinite, odd text, or records with defaults. All read back. A draft's JSON is refused if it's cut short anywhere.
- Four shapes of form, with up to 400 people and 2,000 pages. Removing half of the people took at most 6 ms, listing that 17 ms, and erasing 7 ms.
- The demo, with erasing in the middle of a change, a repeated name, bad UTF-8 and a huge number. A line of 5,000 bytes ends it with an error.

### Known bug: an adult's reply becomes a child's
- **Input:** `adults` and `children` each list the id 1, and `age` repeats over adults. Draw age[1], and keep its record. Resume under a form where `age` repeats over children. Answer age[1] with 40, handing in the record.
- **Right answer:** It's refused, by rule 6 in NOTES.md, since the page asked about the adult.
- **What it did:** It took 40 as the child's age, and went to the review.

### Gaps for the owner to decide
Each was seen, and each is allowed by the rules as they're written. The worst is first.
1. **An old page can confirm an amount that it didn't show.** The rent is 800 in GBP. Change to EUR, retype it as 950, and leave that page open. In another tab, cancel, and change to EUR again. Confirming the page that says 950, with its record, makes the rent 800 in EUR. A record leaves out the page's own answer. For the same reason, an old `people` page silently drops someone who was added in another tab, and erasing then deletes their answers.
2. **Erasing deletes answers that nobody took back, if their branch is only undecided.** Bob's pay is 700. A later form asks `works` first, and `pay` only after a yes. Erase to be rid of Ann before `works` is answered, and Bob's pay goes too. Without erasing, it comes back after a yes. README.md only warns of this in the middle of a change.
3. **A mark can give away an erased answer.** `offence` is asked if `convicted` is yes, and `statement` depends on it. Change `convicted` to no, and erase. The draft still has `"erased":[{"step":"offence","items":[]}]`, which shows that the answer was yes, until `statement` is dealt with.
4. **Cancelling can drop answers that its list never showed.** Add p2, and show the list. In another tab, give p2's name. `cancel` takes the old list as up to date, and the name is gone for good.
5. **Going back to the previous version loses marks.** The version before erasing (d747770) reads the JSON draft from gap 3, and can finish without `statement` being confirmed. README.md doesn't warn of this.
6. **An id that's used again gets the removed person's answers, with no mark,** unless they've been erased. An app that numbers people 1, 2, … gives a newcomer the pay of the last person who was removed.

### What's called proved
The claims bear out README.md, apart from two sentences, which the next commit corrects.
- That a mark stays after erasing, whatever changes next, is only tested. In a scratch copy, erasing was made to record only the dependencies that had lost their answers. Its claims were still proved, though a mark could then vanish without being confirmed. A test caught it.
- "A page only has an answer that was given about the same items of the same lists" is proved of answers that are already kept. It doesn't cover the reply in the known bug.
