// TOKENS=name:token,… workbench --listen HOST:PORT [--data DIR]
//
// A server for trying out mail sorting rules. README.md describes its protocol.
import cli
import net
import system
import tasks
import server/config
import server/listener
import server/saved_state
import ./privacy
import ./state { database }
import ./talk

// Every change is made by `replies.to_update` or `replies.to_pin`, so their claims cover them all.
claim never uses saved_state.Database.change except [talk.save_update, talk.save_pins]

data Options is cli.Cli {
  listen: net.Address,  // where clients connect
  data: cli.File?,      // the folder that holds the scripts and samples (data by default)
}

fn run_listener(address: net.Address, tokens: config.Tokens) {
  has_listened = listener.serve(
    address.host,
    address.port,
    talk.options,
    port => Console.line("listening on {address.line_with_port(port)}"),
    connection => talk.handle_connection(edit connection, tokens),
    talk.send_goodbye,
  )
  if not has_listened { tasks.quit(1) }
}

fn main() {
  system.private_file_modes()  // Samples are people's mail, so other accounts mustn't read them.
  options = cli.read<Options>("workbench")
  tokens = config.tokens_from_env("TOKENS")
  folder: Path = options.data?.path() else "data"
  with saved_state.Store = database.open_in(folder, saved_state.Options {}) {
    database.upkeep().run(() => run_listener(options.listen, tokens))
  }
}
