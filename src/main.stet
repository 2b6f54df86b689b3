// A job broker that delivers a posting only where both sides' conditions hold.
import cli
import net
import tasks
import server/listener
import ./broker { Shared }
import ./talk

data Options is cli.Cli {
  listen: net.Address,  // where clients connect
}

// The exit code is 2 for a bad option, and 1 for any other failure.
fn main() {
  options = cli.read<Options>("job-broker")
  with Shared = broker.new() {
    has_listened = listener.serve(
      options.listen.host,
      options.listen.port,
      talk.options,
      port => Console.line("listening on {options.listen.line_with_port(port)}"),
      connection => talk.handle_connection(edit connection),
      talk.send_goodbye,
    )
    if not has_listened { tasks.quit(1) }
  }
}
