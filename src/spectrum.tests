fn free_channels(spectrum: Spectrum, arc: ArcId, slot: Slot) -> List<Int> {
  List
    .filled_by(spectrum.channels - slot / 2 * 2, at => at + slot / 2)
    .filter(channel => spectrum.is_free(arc, channel, slot))
}

test "slots may touch, even in the middle of a channel" {
  var spectrum = Spectrum(2, 8)
  spectrum.occupy(0, 1, 2)
  expect free_channels(spectrum, 0, 1) == [3, 4, 5, 6, 7]
  expect free_channels(spectrum, 0, 2) == [3, 4, 5, 6]
  expect free_channels(spectrum, 0, 3) == [4, 5, 6]
  expect free_channels(spectrum, 1, 3) == [1, 2, 3, 4, 5, 6]
}

test "a wide slot can't go over a narrow one, though both of its ends are free" {
  var spectrum = Spectrum(1, 7)
  spectrum.occupy(0, 3, 1)
  expect free_channels(spectrum, 0, each(4, 5, 6, 7)).is_empty()
}

test "a slot that sticks out takes what it covers of the grid" {
  var spectrum = Spectrum(3, 5)
  spectrum.occupy(0, 0, 3)
  spectrum.occupy(1, 4, 2)
  spectrum.occupy(2, 1, 1000)
  expect free_channels(spectrum, 0, 1) == [2, 3, 4]
  expect free_channels(spectrum, 1, 1) == [0, 1, 2]
  expect free_channels(spectrum, 2, 1).is_empty()
}
