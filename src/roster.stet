// Who is working at each lift, and so which gate is in force there.
import ./resort { Gate, LiftId, Plan, Resort, Shift }

pub type Roster { posts: List<Post> }
  // A shift is only worked at its own lift, which has room for one attendant.
  claim every at, post in @posts {
    every shift in post.shifts { Int(shift.lift) == at }
  }
  claim every at, post in @posts {
    if post.working is some(shift) { Int(shift.lift) == at }
  }
  // An attendant is never at two lifts at once.
  claim every at, post in @posts {
    every other_at, other in @posts {
      if at != other_at and post.working is some(shift) and other.working is some(other_shift) {
        shift.attendant != other_shift.attendant
      }
    }
  }

// One lift's shifts, in order of time, and the one that's on.
data Post { usual: Gate, shifts: List<Shift>, working: Shift? = none }

// Each case holds a shift's id.
pub type ShiftChange = started(Size) | ended(Size)

pub fn Roster.new(resort: Resort, plan: Plan) -> Roster {
  var posts = List<Post>()
  for id: LiftId, _ in resort.lifts {
    shifts = plan.shifts.filter(shift => shift.lift == id).sorted_by(shift => shift.from)
    posts.push(Post { usual: plan.gates[id], shifts })
  }

  Roster { posts }
}

pub spec fn Roster.shift_at(self, lift: LiftId) -> Shift? { (try @posts.get(Int(lift))).working }

pub fn Roster.gate(self, lift: LiftId) -> Gate {
  claim result == if @shift_at(lift) is some(shift) { shift.gate } else { @posts[Int(lift)].usual }

  post = @posts[Int(lift)]
  post.working?.gate else post.usual
}

pub fn Roster.is_in_overtime(self, lift: LiftId, now: Int) -> Bool {
  @posts[Int(lift)].working is some(shift) and now >= shift.until
}

pub fn Roster.is_singles_open(self, lift: LiftId, now: Int) -> Bool {
  claim result
    == if @shift_at(lift) is some(shift) {
      shift.gate.singles_lane and now < shift.until
    } else {
      @posts[Int(lift)].usual.singles_lane
    }

  @gate(lift).singles_lane and not @is_in_overtime(lift, now)
}

// Ends or starts one shift at this lift, if that's due. `singles` is how many are in its singles
// lane. A change can lead to another, here or at the next lift of the attendant that it frees.
pub fn Roster.change(edit self, lift: LiftId, now: Int, singles: Size) -> ShiftChange? {
  // The result says just what changed. A shift only starts within its hours and at a lift that has
  // no attendant, and never ends early.
  spec before = (old self).shift_at(lift)
  claim match result {
    none => @shift_at(lift) == before
    some(:started(id)) =>
      before is none and @shift_at(lift) is some(on) and on.id == id and on.from <= now < on.until
    some(:ended(id)) =>
      @shift_at(lift) is none and before is some(was) and was.id == id and now >= was.until
  }

  claim every other: LiftId {
    other == lift or @shift_at(other) == (old self).shift_at(other)
  }

  // An attendant is only kept past `until` for singles whom the usual gate has no lane for.
  claim if @is_in_overtime(lift, now) { singles > 0 and not @posts[Int(lift)].usual.singles_lane }

  at = Int(lift)
  next = @ready_shift(at, now)
  if @posts[at].working is some(shift) {
    is_held = singles > 0 and not @posts[at].usual.singles_lane and next is none
    if now < shift.until or is_held { return none }
    id = shift.id
    @posts[at].working = none
    return :ended(id)
  }

  shift = try next
  @posts[at].working = shift
  :started(shift.id)
}

// Returns the shift that's planned for this post now, unless its attendant is at another lift. A
// shift that's never returned is missed.
fn Roster.ready_shift(self, at: Int, now: Int) -> Shift? {
  shifts = @posts[at].shifts
  shift = try shifts.get(shifts.partition_point(each => each.until <= now))
  if now < shift.from { return none }

  for other, post in @posts {
    if other != at and post.working is some(busy) and busy.attendant == shift.attendant {
      return none
    }
  }

  shift
}
