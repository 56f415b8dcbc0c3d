// These scenario tests have records wait for a gap, and see who gets their answers, and when.
import tasks
import server/scenarios { close, power_loss, start }
import ./helpers { plan_json }
import ./records { RecordNumber }
import ./scene { call, final_replies, talk, with_server }

with scenarios

test "a record waits for a gap in its family, even across a power failure, while others overtake it" {
  with_server(() => {
    expect talk("a", call("smith", 2, 90) + call("jones", 1, 60))
      == ["waiting smith 2 1", "priced jones 1 0.0300"]

    power_loss()
    start([])
    expect talk("b", call("smith", 1, 90)) == ["priced smith 1 0.0000"]
    expect talk("b", call("smith", 3, 90)) == ["priced smith 3 0.0450"]
    expect talk("b", call("smith", 2, 90)) == ["priced smith 2 0.0300"]
  })
}

test "a waiting record's answer follows the one that fills its gap" {
  with_server(() => {
    expect talk("a", call("smith", 3, 90)) == ["waiting smith 3 1"]
    expect talk("a", call("smith", 2, 90)) == ["waiting smith 2 1"]
    expect talk("a", call("smith", 1, 90))
      == ["priced smith 1 0.0000", "priced smith 2 0.0300", "priced smith 3 0.0450"]
  })
}

test "the answer goes to each client that sent the record, once for each time that it did" {
  with_server(() => {
    for client in ["a", "a", "b", "gone"] {
      expect talk(client, call("smith", 2, 90)) == ["waiting smith 2 1"]
    }

    close("gone")
    expect talk("c", call("smith", 1, 90)) == ["priced smith 1 0.0000"]
    expect talk("a", "") == ["priced smith 2 0.0300", "priced smith 2 0.0300"]
    expect talk("b", "") == ["priced smith 2 0.0300"]
  })
}

test "clients that send one family's records at once are charged as if they took turns" {
  with_server(() => {
    numbers: List<RecordNumber> = [3, 2, 1, 2]
    replies = simulate(only: [], () => {
      tasks.map_index(4, i => final_replies("client-{i}", call("smith", numbers[i], 90)))
    })

    expect replies == [
      ["priced smith 3 0.0450"],
      ["priced smith 2 0.0300"],
      ["priced smith 1 0.0000"],
      ["priced smith 2 0.0300"],
    ]
  })
}

// One of the Joneses' calls, as made by the family whose name and only line are `family`.
fn numbered_call(family: Int, number: RecordNumber) -> Text {
  call("jones", number, 60).replace("jones", "{family}").replace("447700900003", "{family}")
}

test "a client that's owed answers in over a thousand families gets each as its gap is filled" {
  families =
    List.filled_by(1_003, i => "\{\"name\":\"{i}\",\"included_minutes\":0,\"lines\":[\"{i}\"]},")
  plan = plan_json.replace(`"families": [`, `"families": [` + families.join(""))
  with_server(plan, () => {
    expect final_replies("a", List.filled_by(1_003, i => numbered_call(i, 2)).join("")).is_empty()

    for i in 0..6 {
      expect talk("a", call("jones", 1, 60)) == ["priced jones 1 0.0300"]
      expect talk("b", numbered_call(i, 1)) == ["priced {i} 1 0.0300"]
      expect talk("a", "") == ["priced {i} 2 0.0300"]
    }
  })
}
