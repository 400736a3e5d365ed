import cli
import ./geometry { to_mm }
import ./paper { Paper }
import ./seating

// Draws one enormous dosa across a placemat for each guest.
data Options {
  guests: Guests,           // who is coming to breakfast; the first gets the plate
  paper: Paper = paper.a4,  // a0 to a6, letter, legal, tabloid, or millimeters such as 300x450
}

Options is cli.Cli { guests as "GUEST", paper as "-p --paper SIZE" }

type Guests = List<Text> where it.size > 0

fn main() -> u8 {
  options = cli.read<Options>("dosa") catch e { return cli.report(e) }
  bounds = seating.options(options.guests.size, options.paper)[0].bounds()
  width = to_mm(bounds.right - bounds.left)
  Console.print("The table is {width} by {to_mm(bounds.bottom - bounds.top)} mm.")
  0
}
