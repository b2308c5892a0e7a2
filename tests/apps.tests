// An app that may save and resume between any two calls.
import bytes
import json
import wizard { Draft, Form, Wizard }

// How an app keeps the draft and a list from one request to the next.
pub type Storage = in_memory | as_json | as_bytes

pub data App { storage: Storage, form: Form<Text>, kept: Wizard<Text> }

// The wizard, as the next request finds it.
pub fn App.session(edit self) -> edit Wizard<Text> {
  draft = @kept.draft()
  saved: Draft<Text>? = match @storage {
    :in_memory => return @kept
    :as_json => json.try_decode<Draft<Text>>(json.encode(draft))
    :as_bytes => bytes.try_decode<Draft<Text>>(bytes.encode(draft))
  }

  @kept = Wizard.resume(@form, saved else panic("a draft reads back"))
  expect @kept.draft() == draft
  @kept
}
