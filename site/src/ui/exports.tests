// FullSize is the page's only PartSize. The others are in tests.
test "the page gives a lap's ZIPs a limit of 500,000,000 bytes" with PartSize = FullSize {} {
  expect PartSize.limit() == 500_000_000
}
