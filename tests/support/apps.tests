// An app that may save and resume between any two calls.
import bytes { Bytes }
import json { Json }
import wizard { Difference, Draft, Form, PageRecord, Refusal, StepKey, Wizard }
import ./helpers { fill }

// How an app keeps the draft, a list and a page's record from one request to the next.
pub type Storage = in_memory | as_json | as_bytes

// A value as the next request reads it, which has to be as it was written.
pub fn Storage.round_trip<T: Json + Bytes<bytes.Anywhere> + Owned + Copy + Equal>(
  self,
  value: T,
) -> T {
  saved: T? = match self {
    :in_memory => some(value)
    :as_json => json.try_decode<T>(json.encode(value))
    :as_bytes => bytes.try_decode<T>(bytes.encode(value))
  }

  expect saved == some(value)
  saved else panic("it reads back")
}

pub data App { storage: Storage, form: Form<Text>, kept: Wizard<Text> }

// Starts a form, and gives it these answers. The test runs once for each kind of storage.
pub fn App.new(take form: Form<Text>, answers: [Str] = []) -> App {
  var kept = Wizard.new(form)
  fill(edit kept, answers)
  App { storage: each(Storage.all), form, kept }
}

pub fn App.resume(form: Form<Text>, draft: Draft<Text>) -> App {
  App { ..App.new(form), kept: Wizard.resume(form, draft) }
}

// The wizard, as the next request finds it.
pub fn App.session(edit self) -> edit Wizard<Text> {
  if @storage is :in_memory { return @kept }
  draft = @kept.draft()
  @kept = Wizard.resume(@form, @storage.round_trip(draft))
  expect @kept.draft() == draft
  @kept
}

// The list of changes, as the next request finds it.
pub fn App.list(edit self) -> List<Difference<Text>> {
  list = @session().changes()
  @storage.round_trip(list)
}

// Carries on under another version of the form.
pub fn App.change_form(edit self, take form: Form<Text>) {
  @kept = Wizard.resume(form, @session().draft())
  @form = form
}

// A page that's open in a browser.
pub data Tab { key: StepKey, shown: PageRecord<Text>? }

pub type Reply = answer(Text) | confirm | skip

pub fn App.draw(edit self, key: StepKey) -> Tab {
  page =
    @session().route().first_where(each => each.key == key) else panic("{key} is off the route")
  record = page.record()
  Tab { key, shown: @storage.round_trip(record) }
}

// Returns the refusal, if there is one, and checks that it has changed nothing.
pub fn App.send(edit self, tab: Tab, reply: Reply) -> Refusal? {
  draft = @kept.draft()
  {
    match reply {
      :answer(answer) => @session().answer(tab.key, answer, tab.shown)
      :confirm => @session().confirm(tab.key, tab.shown)
      :skip => @session().skip(tab.key, tab.shown)
    }
  } catch refusal {
    expect @kept.draft() == draft
    return refusal
  }

  none
}

// Gives an answer from a page that has just been drawn.
pub fn App.set(edit self, key: StepKey, answer: Str) {
  expect @send(@draw(key), :answer(answer)) is none
}
