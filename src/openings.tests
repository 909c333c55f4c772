// The desks that scenes on several subjects begin from.
import ./crew { camera, cold, Crew, dome_open, log, repair, report, wait_until, wind }
import ./people { invited }

// F-1 and F-2 need Deep cold, and F-3 needs High wind too. It's noon on March 1. Ed has repaired
// F-1 and F-3, and Eva has repaired F-2.
pub fn two_repairers() -> Crew {
  (team, (eva, _)) = (Crew(), invited("eva", :engineer))
  for title in ["Dome sticks", "Oil is slow"] { _ = report(team.olga, title, [cold]) }
  _ = report(team.olga, "Guider drifts", [cold, wind])
  log(team.olga, 0, [])
  wait_until(1, 12)
  for number in [1, 3] { repair(team.ed, number) }
  repair(eva, 2)
  team
}

// F-1 to F-3 each have a test length of their own. It's noon on March 1, and Ed has repaired them.
pub fn three_lengths() -> Crew {
  team = Crew()
  _ = report(team.olga, "Dome sticks", [wind, dome_open], minutes: 60)
  _ = report(team.olga, "Oil is slow", [cold], minutes: 180)
  _ = report(team.olga, "Camera frosts", [cold, camera], minutes: 90)
  wait_until(1, 12)
  for number in 1..=3 { repair(team.ed, number) }
  team
}

// F-1 needs Deep cold for 60 minutes, and Ed repaired it at noon on March 1. It's 07:00 on March 4,
// and Olga has signed off nights 1 and 2, which had Deep cold all night.
pub fn two_nights_proved() -> Crew {
  two_nights_proved_after(_ => {})
}

// The same, with something else done just before that repair.
pub fn two_nights_proved_after(before_repair: fn(Crew)) -> Crew {
  team = Crew()
  _ = report(team.olga, "Dome shutter stalls", [cold])
  wait_until(1, 12)
  before_repair(team)
  repair(team.ed, 1)
  wait_until(4, 7)
  for day in 1..=2 { log(team.olga, day, [cold]) }
  team
}
