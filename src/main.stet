import cli
import random
import ./maps
import ./paddock

// Draws the paddock that a seed gives.
data Options { seed: u64 = 1 }

Options is cli.Cli

fn main() -> u8 {
  options = cli.read<Options>("sheepdog") catch e { return cli.report(e) }
  var rng = random.new(options.seed)
  Console.print(maps.whole(paddock.lay_out(6, edit rng)))
  0
}
