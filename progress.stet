// How far someone has got, and how sure that is.

// What may happen to the route as the remaining steps are done.
pub type Outlook =
  // It won't change.
  | settled
  // It may change, but won't grow past `expected()` steps.
  | bounded
  // A list is still to be given, so there's no telling how long it will be.
  | open_ended

pub data Progress {
  // The steps on the route that are answered or skipped. One that needs confirming isn't done.
  done: Size,
  // The steps on the route.
  total: Size,
  // The steps that the remaining answers may add. An unanswered list counts as having one item.
  possible: Size,
  outlook: Outlook,
} where done <= total

// How many steps to tell someone to expect.
pub fn Progress.expected(self) -> Int { @total + @possible }

// This allows for the steps that may be added, and rounds down, so 100 means that nothing is left.
pub fn Progress.percent(self) -> Int {
  claim 0 <= result <= 100
  claim (result == 100) == (@done == @total and @possible == 0)

  if @expected() == 0 { 100 } else { @done * 100 / @expected() }
}

pub Progress is Shown {
  fn text(self) -> Text {
    match @outlook {
      :settled => "{@done} of {@expected()}"
      :bounded => "{@done} of up to {@expected()}"
      :open_ended => "{@done} of about {@expected()}"
    }
  }
}
