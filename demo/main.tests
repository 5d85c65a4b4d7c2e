import system { FakeEnv, FakeLog, FakeStdout }

test "the demo finds the planted mistakes, and spells its sample names" {
  var stdout = FakeStdout.new()
  code = with Console = edit stdout, Log = FakeLog.new(), Env = FakeEnv.new() { main() }
  expect code == 0
  lines = stdout.out.utf8_lossy().lines().map(line => "{line}")
  expect lines.filter(line => line.starts_with("Check")).map(line => "{line.cut_last(':').0}")
    == ["Check line 121: Борисов/Borisov", "Check line 61: Vadim/Людмила"]
  expect line_after(lines, "Shostakovich").starts_with("  Шостакович (")
  expect line_after(lines, "Khrushchev").ends_with("Kh→Х r→р u→у shch→щ e→е v→в")
  expect line_after(lines, "Natalia").starts_with("  Наталья (recorded 2 times)")
  expect line_after(lines, "Rimsky-Korsakov").starts_with("  Римский-Корсаков (")
  expect line_after(lines, "PETROV, Ivan").ends_with("V→В [,] [ ] I→И v→в a→а n→н")
  expect line_after(lines, "Joaquín")
    == "  no training name has 'J' (U+004A), 'q' (U+0071), 'í' (U+00ED)"
}

fn line_after(lines: [Text], name: Text) -> Text {
  lines[(lines.find(name) else panic("the name is printed")) + 1]
}
