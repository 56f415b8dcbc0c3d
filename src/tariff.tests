fn tariff_of(prefixes: [PhoneNumber]) -> Tariff {
  Map.of(
    prefixes,
    prefix => (
      copy prefix.bytes,
      Destination {
        prefix,
        name: "somewhere",
        peak_rate: 0.1,
        off_peak_rate: 0.1,
        increments: Increments { first: 1, next: 1 },
      },
    ),
  )
}

test "the longest prefix that matches wins" {
  tariff = tariff_of(["447", "4", "44790", "44"])
  expect find_destination(tariff, "447900")?.prefix == "44790"
  expect find_destination(tariff, "44790")?.prefix == "44790"
  expect find_destination(tariff, "4479")?.prefix == "447"
  expect find_destination(tariff, "4420")?.prefix == "44"
  expect find_destination(tariff, "49")?.prefix == "4"
  expect find_destination(tariff, "144") is none
  expect find_destination(tariff_of([]), "44") is none
}

test "a call is rounded up to its increments" {
  increments = Increments { first: 30, next: 6 }
  expect [0, 1, 30, 31, 36, 37].map(seconds => increments.billed_seconds(seconds))
    == [0, 30, 30, 36, 36, 42]

  // The later increments count from the end of the first, and not from the start of the call.
  expect Increments { first: 45, next: 60 }.billed_seconds(46) == 105
}
