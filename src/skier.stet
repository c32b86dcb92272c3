// A Skier is a guest's presence at the resort. It can't be copied or dropped, so whichever queue,
// chair, run or station holds it is the one place where that guest is.
import ./crowd { Guest, Party }

pub unique type Skier { pub readonly guest: Guest } must finish

// Some or all of one party's skiers, who are together.
pub data Group { party: Party, skiers: List<Skier> }

pub fn Skier.new(guest: Guest) -> Skier { Skier { guest } }

// Ends a skier's day. This is the only way to be rid of one.
pub fn Skier.finish(take self) -> Guest {
  Skier { guest } = take self
  guest
}

pub fn Group.size(self) -> Size { @skiers.size }

pub fn Group.is_whole_party(self) -> Bool { @skiers.size == @party.size }

// Takes `count` skiers out of this group, as a group of their own.
pub fn Group.split_off(edit self, count: Size) -> Group {
  require count <= @skiers.size

  Group { party: @party, skiers: @skiers.split_off(@skiers.size - count) }
}
