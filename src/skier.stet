// A Skier is a guest's presence at the resort. It can't be copied or dropped, so whichever queue,
// chair, run or station holds it is the one place where that guest is.
import ./crowd { Guest, Party }
import ./resort { Level }

pub unique type Skier { pub readonly guest: Guest } must finish

// Some or all of one party's skiers, who are together.
pub data Group { party: Party, skiers: List<Skier> }

pub fn Skier.new(guest: Guest) -> Skier { Skier { guest } }

// Ends a skier's day. This is the only way to be rid of one.
pub fn Skier.finish(take self) -> Guest {
  Skier { guest } = take self
  guest
}

pub fn Group.size(self) -> Size { @skiers.size }

pub fn Group.is_whole_party(self) -> Bool { @skiers.size == @party.size }

// A group can only take the runs that its weakest skier can.
pub fn Group.ability(self) -> Level {
  claim every skier in @skiers { result.rank <= skier.guest.ability.rank }
  claim @skiers.is_empty() or any skier in @skiers { skier.guest.ability == result }

  var weakest = Level.black
  for at, skier in @skiers {
    invariant weakest == :black or any other in @skiers[..at] { other.guest.ability == weakest }

    if skier.guest.ability.rank < weakest.rank { weakest = skier.guest.ability }
  }

  weakest
}

pub fn Group.guests(self) -> List<Guest> {
  var guests = List<Guest>()
  for skier in @skiers { guests.push(skier.guest) }
  guests
}

// Takes `count` skiers out of this group, as a group of their own.
pub fn Group.split_off(edit self, count: Size) -> Group {
  require count <= @skiers.size

  Group { party: @party, skiers: @skiers.split_off(@skiers.size - count) }
}
