import cli
import ./chat

// Chat with a parade ogre whose memories slip from hand to hand whenever it's spun.
data Options {
  parade: u32?,  // walk this parade's route again, in place of a random one
}

Options is cli.Cli { parade as "--parade NUMBER" }

fn main() -> u8 {
  options = cli.read<Options>("ogre") catch e { return cli.report(e) }

  // A drawn number is kept short, so that it's easy to type in again.
  chat.play(if options.parade is some(chosen) { Int(chosen) } else { Random.below(10_000) })
  0
}
