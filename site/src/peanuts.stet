// What has become of each peanut in the bag.
import json { Json }
import ./flock { Name }
import ./yard { Spot }

pub const bag_size = 30

pub type Id = Int where 0 <= it < bag_size

pub type Fate = in_bag | in_air | lying(Spot) | carried(Name) | eaten(Name) | hidden(Name, Spot)

pub fn Fate.owner(self) -> Name? {
  match self {
    :carried(name) | :eaten(name) | :hidden(name, _) => name
    else => none
  }
}

pub fn Fate.is_settled(self) -> Bool { self is :lying(_) | :eaten(_) | :hidden(_, _) }

// Whether the peanut is somewhere that it could have got to.
pub fn Fate.is_sound(self) -> Bool {
  match self {
    :lying(spot) => spot.can_hold_peanut()
    :hidden(name, spot) => spot == flock.larder(name)
    else => true
  }
}

// A peanut only moves forward, and one stage at a time.
spec fn can_become(was: Fate, now: Fate) -> Bool {
  was == now or match was {
    :in_bag => now is :in_air
    :in_air => now is :lying(_)
    :lying(_) => now is :carried(_)
    :carried(name) => now.is_settled() and now.owner() == name
    :eaten(_) | :hidden(_, _) => false
  }
}

// The same, over any length of time. A peanut stays where it lies until a crow takes it, and is
// that crow's from then on.
pub spec fn can_lead_to(was: Fate, now: Fate) -> Bool {
  was == now or match was {
    :in_bag => true
    :in_air => now is not :in_bag
    :lying(_) => now is :carried(_) | :eaten(_) | :hidden(_, _)
    :carried(name) => now is :eaten(_) | :hidden(_, _) and now.owner() == name
    :eaten(_) | :hidden(_, _) => false
  }
}

pub type Peanuts { pub readonly fates: List<Fate> }
  claim @fates.size == bag_size
  claim every method {
    every id in 0..bag_size { can_become(old @fates[id], @fates[id]) }
  }
  // Once a crow has a peanut, no other crow ever does.
  claim every method {
    every id in 0..bag_size {
      if old @fates[id].owner() is some(name) { @fates[id].owner() == name }
    }
  }

pub Peanuts is Json

pub fn Peanuts.new() -> Peanuts {
  claim every fate in result.fates { fate is :in_bag }

  Peanuts { fates: List.filled(bag_size, Fate.in_bag) }
}

pub data Tally { in_bag: Int, eaten: Int, hidden: Int, lying: Int }

pub spec fn Tally.makes_thirty(self) -> Bool { @in_bag + @eaten + @hidden + @lying == 30 }

// A peanut that's in the air or in a beak isn't counted yet.
pub fn Peanuts.tally(self) -> Tally {
  claim result.in_bag == @fates.count(fate => fate is :in_bag)
  claim if @are_all_still() { result.makes_thirty() }

  Tally {
    in_bag: @left(),
    eaten: @fates.count(fate => fate is :eaten(_)),
    hidden: @fates.count(fate => fate is :hidden(_, _)),
    lying: @fates.count(fate => fate is :lying(_)),
  }
}

pub fn Peanuts.left(self) -> Int { @fates.count(fate => fate is :in_bag) }

pub fn Peanuts.hidden_by(self, name: Name) -> Int {
  @fates.count(fate => fate is :hidden(owner, _) and owner == name)
}

pub fn Peanuts.tossed(self) -> Int { bag_size - @left() }

// Whether none is in the air or in a beak.
pub fn Peanuts.are_all_still(self) -> Bool {
  @fates.all(fate => fate is :in_bag or fate.is_settled())
}

// Takes the next peanut out of the bag.
pub fn Peanuts.toss(edit self) -> Id? {
  claim (result is none) == (old @left() == 0)
  claim if result is none { identical(self, old self) } else { @left() == old @left() - 1 }

  id = try @fates.find_where(fate => fate is :in_bag)
  @fates[id] = :in_air
  id
}

pub fn Peanuts.come_to_rest(edit self, id: Id, spot: Spot) {
  proved require @fates[id] is :in_air

  @fates[id] = :lying(spot)
}

// Returns false if the peanut isn't there for the taking.
pub fn Peanuts.pick_up(edit self, id: Id, name: Name) -> Bool {
  claim result == (old @fates[id] is :lying(_))
  claim if result { @fates[id] == :carried(name) } else { identical(self, old self) }

  if @fates[id] is not :lying(_) { return false }
  @fates[id] = :carried(name)
  true
}

pub fn Peanuts.eat(edit self, id: Id, name: Name) {
  proved require @fates[id] == :carried(name)

  @fates[id] = :eaten(name)
}

pub fn Peanuts.hide(edit self, id: Id, name: Name, spot: Spot) {
  proved require @fates[id] == :carried(name)

  @fates[id] = :hidden(name, spot)
}
