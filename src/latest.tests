import system { FakeDisk }
import server/rules
import server/saved_state
import server/saved_state_disk
import ./helpers { record, sample_plan }

with Fs, Disk, FileInfo, FileControl = FakeDisk.new()

fn price_first_call() {
  plan = sample_plan()
  _ = database.change(rules.no_caller(), (state, _) => state.submit(plan, record("jones", 1, 60)))
}

test "a read that the store gave up on is made again, if the store has gone on pricing" {
  with saved_state.Store = saved_state_disk.open_in(database, "data") {
    replaced = database.state()
    price_first_call()
    answer = read_from(replaced, state => state.answer(("jones", 1)) else fail error.unavailable())
    expect answer.record == record("jones", 1, 60)
  }
}

test "a read fails if the latest version can't be read either" {
  var opened = saved_state_disk.open_in(database, "data")
  opened.fail_reads("smith")
  with saved_state.Store = edit opened {
    replaced = database.state()
    price_first_call()
    expect read_from(replaced, state => state.answer(("smith", 1))) fails error.Error {
      status: 503,
      ..,
    }
  }
}
