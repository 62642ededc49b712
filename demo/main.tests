import system { FakeStdout }

test "one question settles which address to notify" {
  var stdout = FakeStdout.new()
  code = with Console = edit stdout { main() }
  expect code == 0
  printed = stdout.out.utf8_lossy()
  lines = printed.lines()
  expect lines[0].starts_with("From one example: can't explain .form:")
  expect lines.filter(line => line.starts_with("What")) == ["What should order 1 become?"]
  expect lines.last_items(3) == [
    "Doubts left: 0",
    `{"form":"slip","to":"Kahn, Lise","notify":"lk@z.at","pick":{"C":["fig"]}}`,
    `{"form":"slip","to":"Lin, Tu","notify":"tu@w.cn","pick":{}}`,
  ]
}
