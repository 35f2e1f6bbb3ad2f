// Random changes, with every answer compared with the model's.
import random
import server/scenarios { run_command }
import ../main { with_no_game }
import ../model { Model }
import ./helpers { answer_of, expect_same_as, filler, ok, run_batch }

fn compare_with_model(seed: u32, with_clock: Bool) {
  with_no_game(() => {
    _ = ok("new")
    var rng = random.new(seed), expected = Model {}
    for _ in 0..48 {
      var batch = List<Text>()
      for _ in 0..=rng.below(4) / 2 { batch.push(expected.random_request(edit rng, with_clock)) }

      // Now and then, amend an event to itself often enough to fill the log. It's compacted by this
      // batch or by the next correction.
      if rng.below(16) == 0 and expected.lines.last() is some(line) {
        batch = filler(line.id, line.text) + batch
      }

      // A request that's alone usually goes through its own command.
      outcome = if batch is [request] and rng.below(4) > 0 {
        run_command("game {request}")
      } else {
        run_batch(batch)
      }

      expect outcome == answer_of(edit expected, batch)
      expect_same_as(expected)
    }
  })
}

test "every answer in a game with no clock matches a plain model" (seed: u32) with scenarios {
  set_time_limit(120s)
  compare_with_model(seed, with_clock: false)
}

test "every answer in a game with a clock matches a plain model" (seed: u32) with scenarios {
  set_time_limit(120s)
  compare_with_model(seed, with_clock: true)
}
