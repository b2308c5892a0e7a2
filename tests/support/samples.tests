// Drafts as earlier versions of the package wrote them, oldest first. Nothing writes these formats
// any more, so they can't be made again. upgrades.stet says what each lacks.
import bytes
import codec
import json
import wizard { Draft, Wizard }

pub data Sample { as_json: Text, as_hex: Text }

// Reads a sample, which has to be the same draft in JSON and in bytes.
pub fn Sample.draft(self) -> Draft<Text> {
  draft = json.decode<Draft<Text>>(@as_json)
  expect codec.from_hex(@as_hex) is some(saved) and bytes.try_decode<Draft<Text>>(saved) == draft
  draft
}

// Of `ages_of("adults")`. Adult 1 is 40.
pub const before_slot_lists = Sample {
  as_json: `{"entries":[[{"step":"adults","items":[]},{"answer":"1","based_on":{"by_key":[]}}],`
    + `[{"step":"children","items":[]},{"answer":"1","based_on":{"by_key":[]}}],`
    + `[{"step":"age","items":["1"]},{"answer":"40","based_on":{"by_key":[]}}]],`
    + `"has_seen_review":true,"trail":[]}`,
  as_hex: "84161fbf6289a8abed60e0016682f6094bdd60466164756c7473825f9dc9ea413181afd86082f6094bdd6048"
    + "6368696c6472656e825f9dc9ea413181afd86082f6094bdd61413143616765825f9dc9ea42343081afd860",
}

// Of `household()`, just after GBP became EUR.
pub const before_changes = Sample {
  as_json: `{"entries":[[{"step":"currency","items":[],"lists":[]},`
    + `{"answer":"EUR","based_on":{"by_key":[]}}],`
    + `[{"step":"rents","items":[],"lists":[]},{"answer":"yes","based_on":{"by_key":[]}}],`
    + `[{"step":"rent","items":[],"lists":[]},`
    + `{"answer":"800","based_on":{"by_key":[[{"step":"currency","items":[]},"GBP"]]}}],`
    + `[{"step":"note","items":[],"lists":[]},{"answer":"hi","based_on":{"by_key":[]}}],`
    + `[{"step":"people","items":[],"lists":[]},{"answer":"p1 p2","based_on":{"by_key":[]}}],`
    + `[{"step":"pay","items":["p1"],"lists":["people"]},`
    + `{"answer":"900","based_on":{"by_key":[[{"step":"currency","items":[]},"GBP"]]}}],`
    + `[{"step":"pay","items":["p2"],"lists":["people"]},`
    + `{"answer":"700","based_on":{"by_key":[[{"step":"currency","items":[]},"GBP"]]}}]],`
    + `"current":{"step":"rent","items":[]},"has_seen_review":true,`
    + `"trail":[{"step":"currency","items":[]}]}`,
  as_hex: "84161fbf6289a8abeda102f6094bdd604863757272656e637982f6094bdd604472656e74016e83f6095b654b"
    + "dd60604863757272656e6379825f9dc9ea4345555281afd86083f6095b654bdd60604572656e7473825f9dc9"
    + "ea4379657381afd86083f6095b654bdd60604472656e74825f9dc9ea4338303081afd86282f6094bdd604863"
    + "757272656e63794347425083f6095b654bdd6060446e6f7465825f9dc9ea42686981afd86083f6095b654bdd"
    + "60604670656f706c65825f9dc9ea45703120703281afd86083f6095b654bdd61427031614670656f706c6543"
    + "706179825f9dc9ea4339303081afd86282f6094bdd604863757272656e63794347425083f6095b654bdd6142"
    + "7032614670656f706c6543706179825f9dc9ea4337303081afd86282f6094bdd604863757272656e63794347"
    + "4250",
}

// Of `application()`, just after p1 was removed.
pub const before_erasing = Sample {
  as_json: `{"entries":[[{"step":"currency","items":[],"lists":[]},`
    + `{"answer":"GBP","based_on":{"by_key":[]}}],`
    + `[{"step":"rents","items":[],"lists":[]},{"answer":"yes","based_on":{"by_key":[]}}],`
    + `[{"step":"rent","items":[],"lists":[]},`
    + `{"answer":"800","based_on":{"by_key":[[{"step":"currency","items":[]},"GBP"]]}}],`
    + `[{"step":"landlord","items":[],"lists":[]},{"based_on":{"by_key":[]}}],`
    + `[{"step":"note","items":[],"lists":[]},{"answer":"secret","based_on":{"by_key":[]}}],`
    + `[{"step":"people","items":[],"lists":[]},{"answer":"p2","based_on":{"by_key":[]}}],`
    + `[{"step":"name","items":["p1"],"lists":["people"]},`
    + `{"answer":"Ann","based_on":{"by_key":[]}}],`
    + `[{"step":"pay","items":["p1"],"lists":["people"]},`
    + `{"answer":"900","based_on":{"by_key":[[{"step":"currency","items":[]},"GBP"]]}}],`
    + `[{"step":"name","items":["p2"],"lists":["people"]},`
    + `{"answer":"Bob","based_on":{"by_key":[]}}],`
    + `[{"step":"pay","items":["p2"],"lists":["people"]},`
    + `{"answer":"700","based_on":{"by_key":[[{"step":"currency","items":[]},"GBP"]]}}]],`
    + `"has_seen_review":true,"trail":[],`
    + `"change":{"earlier":[[{"step":"people","items":[],"lists":[]},`
    + `{"answer":"p1 p2","based_on":{"by_key":[]}}]],`
    + `"is_under_way":false}}`,
  as_hex: "85161fbf62207389a8abed60e082eaa022d56283f6095b654bdd60604670656f706c65825f9dc9ea45703120"
    + "703281afd86000017483f6095b654bdd60604863757272656e6379825f9dc9ea4347425081afd86083f6095b"
    + "654bdd60604572656e7473825f9dc9ea4379657381afd86083f6095b654bdd60604472656e74825f9dc9ea43"
    + "38303081afd86282f6094bdd604863757272656e63794347425083f6095b654bdd6060486c616e646c6f7264"
    + "825f9dc9eae081afd86083f6095b654bdd6060446e6f7465825f9dc9ea4673656372657481afd86083f6095b"
    + "654bdd60604670656f706c65825f9dc9ea42703281afd86083f6095b654bdd61427031614670656f706c6544"
    + "6e616d65825f9dc9ea43416e6e81afd86083f6095b654bdd61427031614670656f706c6543706179825f9dc9"
    + "ea4339303081afd86282f6094bdd604863757272656e63794347425083f6095b654bdd61427032614670656f"
    + "706c65446e616d65825f9dc9ea43426f6281afd86083f6095b654bdd61427032614670656f706c6543706179"
    + "825f9dc9ea4337303081afd86282f6094bdd604863757272656e637943474250",
}

// Of `eligibility_of("adults")`. The adult is 17.
pub const before_basis_lists = Sample {
  as_json: `{"entries":[[{"step":"adults","items":[],"lists":[]},`
    + `{"answer":"1","based_on":{"by_key":[]}}],`
    + `[{"step":"children","items":[],"lists":[]},{"answer":"1","based_on":{"by_key":[]}}],`
    + `[{"step":"age","items":["1"],"lists":["adults"]},{"answer":"17","based_on":{"by_key":[]}}],`
    + `[{"step":"eligible","items":[],"lists":[]},`
    + `{"answer":"yes","based_on":{"by_key":[[{"step":"age","items":["1"]},"17"]]}}]],`
    + `"has_seen_review":true,"trail":[]}`,
  as_hex: "85161fbf62207389a8abed60e0e0016883f6095b654bdd6060466164756c7473830c715f9dc9ea60413181af"
    + "d86083f6095b654bdd6060486368696c6472656e830c715f9dc9ea60413181afd86083f6095b654bdd614131"
    + "61466164756c747343616765830c715f9dc9ea6042313781afd86083f6095b654bdd606048656c696769626c"
    + "65830c715f9dc9ea604379657381afd86282f6094bdd61413143616765423137",
}

// A session's draft, as the package wrote it before it recorded its dependencies' lists.
pub fn without_basis_lists(session: Wizard<Text>) -> Draft<Text> {
  var saved = json.encode(session.draft())
  while saved.cut_text(`,"lists":{`) is (before, some(rest)) {
    saved = before + (rest.cut('}').1 else panic("an object ends"))
  }

  json.decode<Draft<Text>>(saved)
}
