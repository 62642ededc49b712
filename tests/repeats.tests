// Repeating an example changes nothing, and two keys that make the same groups are a doubt.

import remap { Value }
import ./helpers { learn, report, rivals }

const teams = `[{"team": "a", "lead": "Old", "on": false, "tags": ["x"]}, {"team": "a", "lead": "Ada", "on": true, "tags": ["x"]}, {"team": "a", "lead": "Ada", "on": true, "tags": ["x"]}, {"team": "b", "lead": "Max", "on": true, "tags": ["y"]}]`
const first = teams + ` -> [{"lead": "Ada", "tags": ["x"]}, {"lead": "Max", "tags": ["y"]}]`
const second = `[{"team": "c", "lead": "Tu", "on": true, "tags": ["p", "q"]}] -> [{"lead": "Tu", "tags": ["p", "q"]}]`

test "a repeat changes neither a grouping's key, nor the doubt about it, nor the question" {
  lines = each<List<Str>>([first, second], [first, second, second], [first, first, second])
  body = `{lead: group.lead, tags: group.tags}`
  expect report(lines)[0] == "[for group, members in input where .on == true by .team: {body}]"
  expect rivals(lines).has("[for group, members in input where .on == true by .lead: {body}]")
  expect report(lines) == report([first, second])

  inputs = [
    Value.parse(
      `[{"team": "d", "lead": "Bo", "on": true, "tags": ["z"]}, {"team": "e", "lead": "Bo", "on": true, "tags": ["z"]}]`
    ),
  ]
  question = learn(lines).question(inputs)
  expect question is not none and question == learn([first, second]).question(inputs)
}

test "a key that makes the same groups is found, though the filter removes none of its own" {
  line = teams + ` -> ["Ada", "Max"]`
  expect report([line])[0] == `[for group, members in input where .on == true by .team: group.lead]`
  expect rivals([line]).has(`[for group, members in input where .on == true by .lead: group.lead]`)
}
