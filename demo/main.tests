import system { FakeLog, FakeStdout }

test "the demo shows a reservation, agreements and their limits, a circle and a missing fact" {
  var stdout = FakeStdout.new()
  code = with Console = edit stdout, Log = FakeLog.new() { main() }
  expect code == 0
  expect stdout.out.utf8_lossy().lines() == [
    "safety: Club governs, since it reserves the issue",
    "  path: Club",
    "  starting from League: Host governs",
    "  starting from Host: Host governs",
    "fees: Host governs, by a final referral",
    "  path: Club > Host",
    "discipline: Club governs, after a circle",
    "  path: Club > League > Host > League",
    "  starting from League: Host governs, after a circle",
    "  starting from Host: Host governs, after a circle",
    "eligibility: undecided without age group",
    "  path: Club > League",
    "  find out: age group",
    "  starting from League: undecided without age group",
    "  starting from Host: undecided without age group",
    "transfers: League governs",
    "  path: Club > League",
    "  set aside: Club's rule 0, since Club shields the issue",
    "  starting from Host: Host governs",
    "prizes: League governs",
    "  path: Club > League",
    "  set aside: Club's rule 1, since it doesn't allow Host",
    "  starting from Host: Host governs",
    "appeals: Host governs, by a final referral",
    "  path: Club > League > Host",
  ]
}
