// Stands in for the desk's quote feed. It lists a file's symbols to one subscriber on this machine,
// and then exits.

import cli
import io
import net
import streams

// Serves a file of symbols once.
data Options {
  port: net.Port,     // the port to listen on
  symbols: cli.File,  // a symbol on each line
}

Options is cli.Cli

fn main() -> u8 {
  options = cli.read<Options>("feed") catch e { return cli.report(e) }
  symbols = io.read_text(options.symbols.path())
  listener = net.listen("127.0.0.1", options.port)
  Log.line("listening on 127.0.0.1:{options.port.number()}")

  :ok(subscriber) = Net.accept(listener) else return 1
  var requests = streams.LineReader.new_fail_fast(max_line_bytes: 100)
  if not subscriber.next_line(edit requests) or requests.line() != "SUBSCRIBE" { return 1 }

  subscriber.add(symbols)
  if not symbols.is_empty() and not symbols.ends_with("\n") { subscriber.add("\n") }
  subscriber.add("END\n")
  0
}
