import system { FakeLog, FakeStdout }

test "the demo adjusts, previews, clashes and brings a preference back" {
  var stdout = FakeStdout.new()
  code = with Console = edit stdout, Log = FakeLog.new() { main() }
  expected: List<Text> = [
    "Ann's preferences are moved to permitted values.",
    "  Ann's timeout: 45 (90 became 50 because Acme allows at most 50; 50 became 45 because"
      + " Finance requires steps of 15)",
    "  Ann's sharing: team (public became team because Finance allows only [private, team])",
    "  Ann's plugins: [spelling, audit] ([spelling, games] became [spelling, games, audit] "
      + "because Acme requires the members [audit]; [spelling, games, audit] became [spelling, "
      + "audit] because Finance allows only the members [audit, spelling])",
    "Who would notice if Acme lowered its cap to 40?",
    "  Ann: 45 -> 30 (90 became 40 because Acme allows at most 40; 40 became 30 because "
      + "Finance requires steps of 15)",
    "Acme forces a timeout that Finance doesn't permit.",
    "  timeout at Finance: no value is legal: Acme forces 10; Finance requires at least 15",
    "  Bo's timeout: no value is legal: Acme forces 10; Finance requires at least 15",
    "Acme lifts both restrictions, and Ann's preference comes back.",
    "  Ann's timeout: 90",
  ]

  expect code == 0
  expect stdout.out.utf8_lossy() == expected.join("\n") + "\n"
}
