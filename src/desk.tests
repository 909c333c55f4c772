// Plays generated days at the observatory against the server, and against a tally such as someone
// would keep on a whiteboard. The tally knows nothing of clocks, and shares no code with the desk.
import server/scenarios
import ./crew { cold, log, on_duty, repair, report, summary, wait_until, wind }
import ./main { play }
import ./tonight

// Only faults 1 and 2 exist, so that most days have no repair and most nights no recurrence.
type Pick = Int where 0 <= it <= 7

data Day { repaired: Pick, sky: Pick, came_back: Pick }
data Tally { needs: List<Int>, stage: Stage = :open, proofs: Int = 0 }

fn Day.weather(self) -> List<Int> {
  match @sky {
    1 => []
    2 => [cold]
    3 => [wind]
    else => [cold, wind]
  }
}

fn Tally.add_night(edit self, weather: [Int], came_back: Bool) {
  if @stage is :open | :reopened { return }
  if came_back {
    @stage = :reopened
  } else if @needs.all(id => weather.has(id)) {
    @proofs += 1
    if @proofs == 3 { @stage = :closed }
  }
}

test "the desk and its evening plan agree with a tally kept by hand" (days: [Day; 12])
    with scenarios {
  set_time_limit(5m)
  play(() => {
    (olga, ed) = on_duty()
    var tallies = Map<Int, Tally>()
    tallies[report(olga, "Oil is slow", [cold])] = Tally { needs: [cold] }
    tallies[report(olga, "Dome sticks", [cold, wind])] = Tally { needs: [cold, wind] }
    for i, day in days {
      wait_until(i + 1, 12)
      if edit tallies.get(day.repaired) is some(tally) and tally.stage is not :closed {
        repair(ed, day.repaired)
        (tally.stage, tally.proofs) = (:waiting, 0)
      }

      crew.forecast(olga, i + 1, day.weather())
      promised = olga.send(Server.tonight.plan()).waiting.filter(it => it.prospect is :closes)
      wait_until(i + 2, 8)
      log(olga, i + 1, day.weather(), came_back: tallies.keys().filter(it => it == day.came_back))
      for number in tallies.keys() {
        edit tally = tallies.get(number) else panic("that's one of its keys")
        was_waiting = tally.stage is :waiting
        tally.add_night(day.weather(), came_back: day.came_back == number)
        shown = summary(ed, number)
        expect shown.stage == tally.stage
        if shown.stage is :reopened { continue }
        expect shown.proofs == tally.proofs
        expect promised.any(it => it.fault.number == number)
          == (was_waiting and tally.stage is :closed)
      }
    }
  })
}
