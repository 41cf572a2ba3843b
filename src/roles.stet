// Each account has one role, which is saved as its rank (`user.role`). An artist doesn't outrank a
// marketer, so `may` says what each can do.

// Everyone who joins is a newcomer, until an admin gives them another role.
pub type Role = newcomer | marketer | artist | admin

// The gap is for roles that are added later, since a saved rank can't change its meaning.
pub table Role.rank(self) -> Int {
  :newcomer => 0
  :marketer => 1
  :artist   => 2
  :admin    => 5
}

pub table with_rank(rank: Int) -> Role {
  1    => :marketer
  2    => :artist
  5    => :admin
  else => :newcomer
}

claim every role: Role { with_rank(role.rank()) == role }

// To make is to keep the lists, tick pieces off and assemble ads.
pub type Work = look | order | make

pub table Role.may(self, work: Work) -> Bool {
  :admin    | _               => true
  :marketer | :look or :order => true
  :artist   | :look or :make  => true
  _         | _               => false
}

claim every work: Work { not Role.newcomer.may(work) }
claim not Role.marketer.may(:make) and not Role.artist.may(:order)
