import system { FakeLog, FakeStdout }

test "the report's department isn't mistaken for the one that took its path" {
  var stdout = FakeStdout.new()
  code = with Console = edit stdout, Log = FakeLog.new() { main() }
  expect code == 0
  expect stdout.out.utf8_lossy() == """
    The report's /Sales/EMEA is now /International/EMEA.
    The report's /Sales/Retail was closed on 2023-01-01.
    The report's /Sales/Online didn't exist at the time.

    The paths of Nordics:
      /Sales/EMEA/Nordics, 2019-01-01 to 2022-07-01
      /Overseas/EMEA/Nordics, 2022-07-01 to 2023-04-01
      /International/EMEA/Nordics, since 2023-04-01

    Under Sales since 2022:
      /Sales/EMEA (item 2), 2022-01-01 to 2022-07-01
      /Sales/EMEA/Nordics (item 3), 2022-01-01 to 2022-07-01
      /Sales/Retail (item 4), 2022-01-01 to 2023-01-01
      /Sales/EMEA (item 6), since 2024-01-01

    """
}
