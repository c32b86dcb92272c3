// What a simulated day tells its observer. Every report is made from these alone.
import ./crowd { Guest }
import ./gate { Lane }
import ./resort { LiftId, RunId, StationId }
import ./roster { ShiftChange }

pub type Place =
  | station(StationId)
  | queue(LiftId, Lane)
  | chair(LiftId)
  | run(RunId)
  | home
  | stranded(StationId)

// A chair leaves after its riders have moved onto it. A sign shows a wait in seconds.
pub type Event =
  | moved(Guest, Place)
  | chair_left(Departure)
  | queue_measured(LiftId)
  | sign_posted(LiftId, Int)
  | shift(ShiftChange)

pub data Departure { lift: LiftId, riders: Int, left_waiting: Int }
