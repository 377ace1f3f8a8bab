// The tonelabel command.
import cli

// Hides a page's number and revision in its screentone.
data Options {}

Options is cli.Cli

fn main() -> u8 {
  _ = cli.read<Options>("tonelabel") catch e { return cli.report(e) }
  0
}
