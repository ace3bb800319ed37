import cli

// Explains where a disk's space went, by comparing surveys of a tree.
data Options {}

Options is cli.Cli

fn main() -> u8 {
  _ = cli.read<Options>("spacewent") catch e { return cli.report(e) }
  0
}
