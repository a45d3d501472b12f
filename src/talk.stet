// Handles one connection: it reads each line, and sends the reply once any change is on disk.
import error
import net
import server/listener
import ./access { Caller, Keyring }
import ./engine
import ./hotel { Stamp }
import ./memory
import ./protocol
import ./refusal { Refusal }

const max_line_size = 1_024

pub const options: listener.Options = listener.Options {
  idle_timeout: 30s,  // until the client has signed in
  request_read_timeout: 30s,
  shutdown_timeout: 4s,
  files_per_connection: 0,
}

pub fn handle_connection(edit connection: listener.Connection, keyring: Keyring) {
  // Nothing is looked up or changed until this connection has signed in.
  claim before engine.look_up(_) { Keyring.sign_in returned _ }

  // A change is made in the name of the device that signed in, and only if it's that device's work.
  // Closing and opening slots is both roles' work.
  claim before engine.execute(command) {
    last Keyring.sign_in returned signed_in
      and command is :act(stamp, action)
      and stamp.by == signed_in.device
      and (action is :set_closed(_, _)
        or (signed_in.role is :counter)
          == (action is :check_in(_, _)
            | :put_back(_, _)
            | :check_out(_, _)
            | :cancel(_, _)
            | :swap(_, _, _)
            | :release(_, _)))
  }

  claim never uses engine.Engine except [engine.execute, engine.look_up]

  connection.mark_idle()
  hello = connection.read_line(max_line_size)
  caller = sign_in(connection.socket, keyring, hello) catch reason {
    return connection.send("{protocol.format_refusal(reason)}\n")
  }

  connection.send("OK {caller.device.text}\n")

  // A counter terminal may be silent all day. TCP keepalive drops a dead one.
  connection.idle_timeout = forever
  loop {
    connection.mark_idle()  // A shutdown doesn't wait for a connection that is between requests.
    line = connection.read_line(max_line_size)
    reply = respond(caller, line) catch e {
      match e {
        // The client may be speaking another protocol, so its later lines mustn't run as commands.
        Refusal(:unknown) => return connection.send("ERR unknown\n")
        Refusal(reason) => protocol.format_refusal(reason)
        error.Error(failure) => {
          Log.line("can't carry out a request: {failure}")
          if failure.had_no_effect() { "ERR down" } else { "ERR unsure" }
        }
      }
    }

    connection.send("{reply}\n")

    // Replies to requests that came together are held back, which takes memory that may run out.
    if memory.is_half_used() { connection.flush() }
  }
}

fn sign_in(socket: net.Conn, keyring: Keyring, line: [u8]) -> Caller {
  (role, token) = protocol.parse_hello(line)
  keyring.sign_in(socket, role, token)
}

fn respond(caller: Caller, line: [u8]) -> Text {
  match protocol.parse(line) {
    :action(action) => {
      if not caller.may_do(action) { fail Refusal.denied }
      stamp = Stamp { by: caller.device, at: Clock.now() }
      protocol.format_answer(engine.execute(:act(stamp, action)))
    }
    :query(query) => engine.look_up(query)
  }
}

// The protocol has no message for the end of a connection.
pub fn send_goodbye(_socket: net.Conn, _reason: listener.EndReason) {}
