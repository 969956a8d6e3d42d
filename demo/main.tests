import system { FakeLog, FakeStdout }

test "the tenant is told where each cent came from" {
  var stdout = FakeStdout.new()
  code = with Console = edit stdout, Log = FakeLog.new() { main() }
  expect code == 0
  expect stdout.out.utf8_lossy() == """
    From 90.00 to 400.00:
    fact 'income'                       120.84  standard to low income in 1/2 of the orders
    group 'the move'                     18.33
    fact 'children'                      25.00  no row to two or more in 1/2 of the orders
    row 'low income' of 'rent support'  120.83  standard to low income in 1/2 of the orders
    row 'two or more' of 'children'      25.00  no row to two or more in 1/2 of the orders

    Only together: fact 'income' and row 'low income' of 'rent support' (225.00)
    Only together: fact 'children' and row 'two or more' of 'children' (50.00)

    """
}
