test "a character is kept if three quarters of the sources that have it pass it on" {
  (passed, dropped) = (each(0..=7), each(0..=2))
  kept = Kept(
    List.filled(passed, Pair { source: "a-", target: "-б" })
      + List.filled(dropped, Pair { source: "-a-", target: "б" })
      + [Pair { source: "a", target: "б-" }]
  )

  expect kept.has("-", "-") == (passed > 0 and 4 * passed >= 3 * (passed + dropped))
  expect not kept.has("a", "a") and not kept.has("б", "б") and not kept.has("-", "-б")
}
