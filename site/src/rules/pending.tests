import json

test "what's left to do is saved under the names that earlier releases gave it" {
  saved = `{"id":9,"cause":"network","who":"everyone","back":"still_out","waves":[],"were_still_out":[1],"to_look_at":[2],"with_the_last":[3]}`
  outage = json.decode<Interruption>(saved)
  expect (outage.were_still_out, outage.may_have_missed_it, outage.with_the_last) == ([1], [2], [3])
  expect json.encode(outage) == saved
}
