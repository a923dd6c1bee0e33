import ./film { Event }
import ./plan { fit }
import ./playback { frame_at }
import ./samples { Sample, Minute, film_with, usual_film }

test "two freezes on one picture are read one after the other" {
  event = Event { at: 30, short: "a\nb", may_freeze: true }
  lines = write_script(fit(film_with([(0, 30), (31, 100)], [event, event]))).lines
  expect lines.map(line => (line.running_start, line.words)) == [(30, "a b"), (40, "a b")]
}

test "the limit on a freeze is for each description, so three can hold one picture" {
  events = [
    "A fat ginger cat stares at her.",
    "Nell hides the pan behind her back.",
    "Tom holds up a big sagging cake.",
  ].map(long => Event { at: 100, long, may_freeze: true })
  plan = fit(usual_film(600, [(0, 100), (101, 600)], events))
  note = "Freeze the picture at film time 0:10.0 for 3.0 s"
  expect write_script(plan).lines.map(line => (line.running_start, line.freeze_note()))
    == [(100, note), (130, note), (160, note)]
  expect introduction(plan).contains("The film runs for 1:09.0")
}

test "the preview starts each line when the script says" (sample: Sample, minute: Minute) {
  set_time_limit(120s)
  for plan in [fit(sample.film(8)), fit(minute.film())] {
    for line in write_script(plan).lines {
      narration = frame_at(plan, line.running_start).narration else panic("the narrator is silent")
      expect narration.cue == line.cue and narration.elapsed == 0
    }
  }
}

test "the generated films have freezes on both sides of a change" {
  lines = List
    .filled_by(100, seed => Minute { seed: u32(seed), settings: none })
    .flat_map(minute => write_script(fit(minute.film())).lines)
  expect Side.all.all(side => lines.count(line => line.side == side) >= 3)
}
