// Lays out the results as text.
import unicode
import ./network { Arc, Grid, Network }

// The speed of light, in nanometers per picosecond. Divided by THz, it gives a wavelength in nm.
const speed_of_light = 299_792.458

fn arc_table(arc: Arc, grid: Grid) -> Text {
  var rows: List<List<Text>> = [["channel", "THz", "nm", "DGD ps"]]
  for channel, delay in arc.delays(grid) {
    frequency = grid.frequency_thz(channel)
    wavelength = speed_of_light / frequency
    rows.push(["{channel + 1}", frequency.to_fixed(5), wavelength.to_fixed(2), delay.text()])
  }

  heading = "Arc {arc.name} ({arc.spans.size.with_noun("span", "spans")}, {arc.direction.name})"
  "{heading}\n{unicode.format_table(rows, [:right, :right, :right, :right])}"
}

pub fn text(network: Network) -> Text {
  network.arcs.map(arc => arc_table(arc, network.grid)).join("\n")
}
