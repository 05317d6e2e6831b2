// Starting and stopping the server. The other tests of the whole server are in scenes/.
import server/scenarios { checkpoint, reload_config, run_command, send_sigterm, write_file }
import ./scenes/markets { crowded_file, crowded_message, file_of, three_homes }
import ./scenes/summaries { total_in }
import ./scenes/site { arguments, homes_on_sale, search, send, with_server, with_server_stopped }

with scenarios

test "the server doesn't start on a bad file, and says where it's bad" {
  with_server_stopped("{three_homes}\n\{}", () => {
    outcome = run_command(arguments)
    expect outcome.exit_code == 1
    expect outcome.stderr.contains("line 5")
  })
}

test "the server doesn't start if a home has too many adverts, and says which" {
  with_server_stopped(crowded_file(), () => {
    outcome = run_command(arguments)
    expect outcome.exit_code == 1
    expect outcome.stderr.contains(crowded_message)
  })
}

test "the server doesn't start on a file of no bytes, but a blank line is no homes" {
  with_server_stopped("", () => {
    server = scenarios.start_command(arguments)
    expect server.wait_for_exit(1s) == 1
    expect server.stderr().contains("is empty") and server.stdout().is_empty()

    write_file("listings.jsonl", "\n")
    scenarios.start([])
    expect homes_on_sale() == 0
  })
}

type FileLine = blank | spaces | advert | cut_short

test "a start takes exactly the files that a reload takes" (lines: [FileLine?; 2]) {
  written = lines.filter_map(it => it)
  file = written
    .map(line => match line {
      :blank => Text("\n")
      :spaces => " "
      :advert => file_of([9]) + "\n"
      :cut_short => file_of([9]).first_bytes(20)
    })
    .join("")
  is_good = not written.is_empty() and not written.has(:cut_short)
  homes = if written.has(:advert) { 1 } else { 0 }

  with_server(three_homes, () => {
    reload_config([("listings.jsonl", file)])
    expect homes_on_sale() == if is_good { homes } else { 3 }

    send_sigterm()
    expect scenarios.start_command(arguments).wait_for_exit(1s) == if is_good { none } else { 1 }
    if is_good { expect total_in(send("restarted", [search(1)])[0]) == homes }
  })
}

test "a shutdown doesn't wait for an idle client" {
  with_server(three_homes, () => {
    expect not send("site", [`{"type":"search","id":1}`]).is_empty()
    since = checkpoint()
    send_sigterm()
    expect since.exit_codes() == [0]
    expect checkpoint().at - since.at < 1000
  })
}
