// An app that may save and resume between any two calls.
import bytes
import json
import wizard { Draft, Form, PageRecord, Refusal, StepKey, Wizard }

// How an app keeps the draft, a list and a page's record from one request to the next.
pub type Storage = in_memory | as_json | as_bytes

pub data App { storage: Storage, form: Form<Text>, kept: Wizard<Text> }

// The wizard, as the next request finds it.
pub fn App.session(edit self) -> edit Wizard<Text> {
  draft = @kept.draft()
  saved: Draft<Text>? = match @storage {
    :in_memory => return @kept
    :as_json => json.try_decode<Draft<Text>>(json.encode(draft))
    :as_bytes => bytes.try_decode<Draft<Text>>(bytes.encode(draft))
  }

  @kept = Wizard.resume(@form, saved else panic("a draft reads back"))
  expect @kept.draft() == draft
  @kept
}

// Carries on under another version of the form.
pub fn App.change_form(edit self, take form: Form<Text>) {
  @kept = Wizard.resume(form, @session().draft())
  @form = form
}

// A page that's open in a browser.
pub data Tab { key: StepKey, shown: PageRecord<Text>? }

pub type Reply = answer(Text) | confirm | skip

pub fn App.draw(edit self, key: StepKey) -> Tab {
  page =
    @session().route().first_where(each => each.key == key) else panic("{key} is off the route")
  record = page.record()
  shown: PageRecord<Text>? = match @storage {
    :in_memory => record
    :as_json => json.try_decode<PageRecord<Text>>(json.encode(record))
    :as_bytes => bytes.try_decode<PageRecord<Text>>(bytes.encode(record))
  }

  expect shown == record
  Tab { key, shown }
}

// Returns the refusal, if there is one, and checks that it has changed nothing.
pub fn App.send(edit self, tab: Tab, reply: Reply) -> Refusal? {
  draft = @kept.draft()
  {
    match reply {
      :answer(answer) => @session().answer(tab.key, answer, tab.shown)
      :confirm => @session().confirm(tab.key, tab.shown)
      :skip => @session().skip(tab.key, tab.shown)
    }
  } catch refusal {
    expect @kept.draft() == draft
    return refusal
  }

  none
}

// Gives an answer from a page that has just been drawn.
pub fn App.set(edit self, key: StepKey, answer: Str) {
  expect @send(@draw(key), :answer(answer)) is none
}
