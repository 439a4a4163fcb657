import system { FakeLog, FakeStdout }

test "the report lines up all three trees" {
  var stdout = FakeStdout.new()
  code = with Console = edit stdout, Log = FakeLog.new() { main() }
  expect code == 0
  expect stdout.out.utf8_lossy().lines() == [
    "                Budget  Spending  Forecast",
    "Total          219,000   208,800   227,600",
    "  Payroll      175,000   166,000   178,000",
    "  Training           -         -     4,000",
    "  Travel        12,000    11,200    13,500",
    "    Flights          -     7,100         -",
    "    Hotels           -     4,100         -",
    "  Office        32,000    31,600    32,100",
    "    Rent        30,000    28,500    30,000",
    "    Repairs          -       700         -",
    "    Supplies     2,000     2,400     2,100",
  ]
}
