// Records a day, for the tests that go through its events.
import ./crowd { Crowd }
import ./day { simulate_day }
import ./events { Event }
import ./piste_map { PisteMap }
import ./resort { Plan, Resort }

pub fn recorded(sample: Resort, plan: Plan, seed: Int) -> (Crowd, List<(Int, Event)>) {
  var log = List<(Int, Event)>()
  drawn = simulate_day(PisteMap(sample), plan, seed, (time, event) => log.push((time, event)))
  (drawn, log)
}
