test "a delay is looked up by its channel, wherever the range starts" {
  delays = Delays { channels: ChannelRange { first: 4, count: 3 }, figures: [1.5, 2.5, 3.5] }
  expect delays.on(4) == 1.5 and delays.on(6) == 3.5
  expect delays.across(ChannelRange { first: 5, count: 2 }) == [2.5, 3.5]
}
