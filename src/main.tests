// These scenario tests start the server, or see it refuse to.
import server/scenarios { send_sigterm, run_command, start, write_file }
import ./helpers { plan_json, with_rollover }
import ./scene { call, peak_call, send, talk, with_server }

with scenarios

test "the server doesn't start with a bad plan" {
  scenarios.run(main, autostart: false, () => {
    write_file("plan.json", plan_json.replace("0.03", "-0.03"))
    ended = run_command("--listen 127.0.0.1:8090 --plan plan.json")
    expect ended.exit_code == 2
    expect ended.stderr == "error: \"plan.json\":7: off_peak_rate must be 0 to 1000000\n"
  })
}

test "a second server doesn't start on data that's in use, and the first goes on" {
  with_server(() => {
    expect run_command("--listen 127.0.0.1:8091 --plan plan.json").exit_code == 3
    expect talk("a", peak_call("jones", 1, 60)) == ["priced jones 1 0.1000"]
  })
}

test "with DATA_THERE=1, the server starts only on a folder that has a store" {
  with_server(() => {
    first = send("a", call("smith", 1, 60))
    send_sigterm()
    start(["DATA_THERE=1"])
    expect talk("b", call("smith", 1, 61)) == ["refused smith 1 conflict"]
    expect send("b", call("smith", 1, 60)) == first

    send_sigterm()
    ended = run_command("--listen 127.0.0.1:8090 --plan plan.json --data dtaa")
    expect ended.exit_code == 2 and ended.stderr.contains("DATA_THERE")
  })
}

test "the server doesn't start with a rollover_from that isn't a real month" {
  scenarios.run(main, autostart: false, () => {
    setting = each(
      `"2027-13"`,
      `"2027-01-01"`,
      "true",
      `"2027-00"`,
      `"2027-1"`,
      `""`,
      "202701",
      "null",
      "[]",
      `{"year":2027,"month":1}`,
    )
    write_file("plan.json", with_rollover(setting))
    ended = run_command("--listen 127.0.0.1:8090 --plan plan.json")
    expect ended.exit_code == 2
    expect ended.stderr.contains("rollover_from")
  })
}
