import system { FakeLog, FakeStdout }

test "the tenant is told where each cent came from" {
  var stdout = FakeStdout.new()
  code = with Console = edit stdout, Log = FakeLog.new() { main() }
  expect code == 0
  expect stdout.out.utf8_lossy() == """
    From 108.00 to 470.00:
    fact 'income'                    135.50  standard to low income in 1/2 of the orders
    group 'the move'                  21.50
    fact 'children'                   25.00  no row to two or more in 1/2 of the orders
    row 'all' of 'limit'             135.50  standard to low income in 1/2 of the orders
    row 'all' of 'rate'               19.50
    row 'all' of 'per child'           0.00
    row 'two or more' of 'children'   25.00  no row to two or more in 1/2 of the orders

    Only together: fact 'income' and row 'all' of 'limit' (216.00)
    Only together: fact 'children' and row 'two or more' of 'children' (50.00)
    Only together: fact 'income' and row 'all' of 'limit' and row 'all' of 'rate' (54.00)

    """
}
