// Which lines are read as requests, and which close the connection.
import server/scenarios { write_bytes }
import ./helpers { send, with_server }

with scenarios

test "a bad argument is refused, and a line that isn't a command closes the connection" {
  with_server(() => {
    expect send("desk", "CHECKIN ann") == "ERR bad"
    expect send("desk", "CHECKIN änn T1") == "ERR bad"

    reply = write_bytes("desk", "DANCE\nCHECKIN ann T1\n", 1s)
    expect reply.bytes() == "ERR unknown\n"
    expect reply.is_closed()
    expect send("till", "CHECKIN ann T1") == "OK R01-L1-P01"
  })
}

test "every command refuses too many arguments, from either role, and keeps the connection open" {
  with_server(() => {
    verbs = """
      CHECKIN PUTBACK CHECKOUT CANCEL SWAP RELEASE NEXT DONE LEAVE TAKE LOST FOUND CLOSE OPEN
      SHOW SLOT SETS HISTORY CLOSED SWAPS LAYOUT
      """
    device = each("desk", "red")
    for verb in verbs.words() {
      expect send(device, "{verb} a b c d") == "ERR bad"
      expect send(device, "LAYOUT") == "OK 3 1 2"
    }
  })
}

test "a line may have blanks around it, and up to 1,024 bytes" {
  with_server(() => {
    expect send("desk", " LAYOUT\t\r") == "OK 3 1 2"
    expect send("desk", "LAYOUT".pad_end(1_024)) == "OK 3 1 2"

    reply = write_bytes("desk", "LAYOUT".pad_end(1_025) + "\n", 5s)
    expect reply.bytes().is_empty() and reply.is_closed()
  })
}

test "an empty line, or a command that isn't in capitals, closes the connection" {
  with_server(() => {
    reply = write_bytes("desk", each("\n", "layout\n", "Layout\n"), 1s)
    expect reply.bytes() == "ERR unknown\n" and reply.is_closed()
  })
}

test "bytes that aren't text, or an endless line, close the connection" {
  with_server(() => {
    expect write_bytes("stranger", [0xff, '\n'], 1s).bytes() == "ERR denied\n"
    expect write_bytes("desk", [0xff, '\n'], 1s).bytes() == "ERR unknown\n"
    expect write_bytes("till", "x".repeat(2_000), 5s).is_closed()
  })
}
