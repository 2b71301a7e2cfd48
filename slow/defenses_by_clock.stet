// The night of test/defenses.stet, ended by the clock. That's a job, which has a CPU limit of its
// own. After `stet build`, run it with a new folder for DATA:
//
//     PROGRAM=$PWD/tmp/main DATA=tmp/night PORT=8097 URL=http://127.0.0.1:8097 \
//       stet run slow/defenses_by_clock.stet
import json { Json }
import tasks
import /test/defenses

data Calendar is Json { day: Int }

fn main() {
  defenses.play(day_minutes: 1, (prof, game) => {
    for _ in 0..90 {
      if prof.get_json<Calendar>("/games/{game.id}").day == 60 { return }
      _ = tasks.sleep(1s)
    }

    panic("the day didn't end")
  })
}
