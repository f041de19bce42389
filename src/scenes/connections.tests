// Signing in, how requests are framed, and the limits on a connection.
import server/scenarios { checkpoint, close, send_sigterm, wait, write_bytes }
import ../main { with_server }
import ./client { expect_closed, is_refused, Person, send, sign_in, upload }

with scenarios

test "nothing is done for a client without a valid token" {
  with_server(() => {
    expect_closed("a", "PUTSAMPLE a\n.\n", :denied)
    expect_closed("b", "AUTH secret-token-of-cy\nPUTSAMPLE a\n.\n", :denied)
    expect_closed("c", "AUTH\n", :denied)
  })
}

test "a command may be in any case and end in CR LF, and blank lines are skipped" {
  with_server(() => {
    reply = write_bytes("a", "auth secret-token-of-ann\r\n\r\nPutSample a\r\n.\r\nquit\r\n", 5s)
    expect reply.bytes() == "OK ann\nOK\nOK\n"
  })
}

test "the text of an upload is never run as commands" {
  with_server(() => {
    sign_in("a")
    expect is_refused(send("a", "PUTSAMPLE two words\nQUIT\n."), :usage)
    expect is_refused(send("a", "PUTSAMPLE a/b\nQUIT\n."), :bad_name)
    expect_closed("a", "PUTSAMPEL a\nQUIT\n.\n", :unknown)
  })
}

test "a message may have 1 MiB, and no more" {
  with_server(() => {
    sign_in("a")
    half = "x".repeat((1 << 19) - 1)
    expect upload("a", "a", "{half}\n{half}\n") == "OK"
    expect_closed("a", "PUTSAMPLE a\n{half}\n{half}x\n.\n", :too_long)
  })
}

test "a request's line may have 1,024 bytes, and no more" {
  with_server(() => {
    sign_in("a")
    expect send("a", "SAMPLES".pad_end(1_024)) == "OK"
    expect_closed("a", "SAMPLES".pad_end(1_025) + "\n", :too_long)
  })
}

test "a connection may be idle for 30 minutes, and no more" {
  with_server(() => {
    sign_in("a")
    wait(29m)
    expect send("a", "SAMPLES") == "OK"
    wait(31m)
    expect write_bytes("a", "", 1s).is_closed()
  })
}

type Ending = quit | hang_up | bad_command | long_line
type Movement = connect | leave(Ending)
type Movements = List<(Person, Movement)> where it.size <= 12

fn leave(connection: Str, ending: Ending) {
  match ending {
    :quit => expect send(connection, "QUIT") == "OK"
    :hang_up => close(connection)
    :bad_command => expect_closed(connection, "HELLO\n", :unknown)
    :long_line => expect_closed(connection, "x".repeat(2_000), :too_long)
  }

  wait(100ms)
}

test "a user can sign in exactly when they have under 16 connections, whatever others have" (
  movements: Movements,
) {
  with_server(() => {
    var open: [List<Text>; 2] = [[], []]
    crowd = List.filled_by(31, i => (Person.all[i % 2], Movement.connect))
    for number, (person, movement) in crowd + movements + crowd[..4] {
      edit own = open[Int(person)]
      if movement is :leave(ending) {
        leave(own.remove(0), ending)
      } else if own.size < 16 {
        sign_in("{number}", person.name)
        own.push("{number}")
      } else {
        expect send("{number}", "AUTH secret-token-of-{person.name}").starts_with("ERR crowded ")
      }
    }
  })
}

test "a shutdown doesn't wait for an idle client" {
  with_server(() => {
    sign_in("a")
    since = checkpoint()
    send_sigterm()
    expect since.exit_codes() == [0]
    expect checkpoint().at - since.at < 1000
  })
}
