// Handles one connection: it reads each line, and sends the reply once any change is on disk.
import error
import net
import server/listener
import ./engine
import ./protocol
import ./refusal { Refusal }

const max_line_size = 1_024

pub const options: listener.Options = listener.Options {
  idle_timeout: 12h,  // A counter terminal may be silent for most of a quiet day.
  request_read_timeout: 30s,
  shutdown_timeout: 4s,
  files_per_connection: 0,
}

pub fn handle_connection(edit connection: listener.Connection) {
  loop {
    connection.mark_idle()  // A shutdown doesn't wait for a connection that is between requests.
    line = connection.read_line(max_line_size)
    reply = respond(line) catch e {
      match e {
        // The client may be speaking another protocol, so its later lines mustn't run as commands.
        Refusal(:unknown) => return connection.send("ERR unknown\n")
        Refusal(reason) => protocol.format_refusal(reason)
        error.Error(failure) => {
          Log.line("can't carry out a request: {failure}")
          if failure.had_no_effect() { "ERR down" } else { "ERR unsure" }
        }
      }
    }

    connection.send("{reply}\n")
  }
}

fn respond(line: [u8]) -> Text {
  match protocol.parse(line) {
    :command(command) => protocol.format_answer(engine.execute(command))
    :query(query) => protocol.format_report(engine.look_up(query))
  }
}

// The protocol has no message for the end of a connection.
pub fn send_goodbye(_socket: net.Conn, _reason: listener.EndReason) {}
