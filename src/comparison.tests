import ./samples { parsed }

const bottleneck: Str = embed "../test/data/bottleneck.json"

// Pairs circle over a quad and then a double chair, which can't carry any more of them.
test "filling the chairs below a bottleneck merely moves the queue" {
  expect compare(parsed(bottleneck), 1, 5).ends_with(
    "share: Doesn't clearly fill chairs. Merely moves the queues.\n"
      + "  Shorter waits at Lower\n  Longer waits at Upper\n"
  )
}

test "with no bottleneck above, the same rule fills chairs and shortens the queue" {
  report = compare(parsed(bottleneck.replace(`"seats": 2`, `"seats": 4`)), 1, 5)
  expect report.contains("share: Fills chairs. Shortens the queues")
}

test "a plan that changes nothing makes no difference" {
  report = compare(parsed(bottleneck.replace(`"look_ahead": 1`, `"look_ahead": 0`)), 1, 2)
  expect report.ends_with("Doesn't clearly fill chairs. Makes no clear difference to the queues.\n")
}
