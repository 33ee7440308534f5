// Each account has one role, which is saved as its rank (`user.role`). A higher rank doesn't
// include a lower one, and access.stet says what each may do. An export that takes `Staff` is for
// admins.
pub type Role = member | referee | commissioner | admin

// The gap is for roles that are added later, since a saved rank can't change its meaning.
pub table Role.rank(self) -> Int {
  :member       => 0
  :commissioner => 1
  :referee      => 2
  :admin        => 5
}

pub table with_rank(rank: Int) -> Role {
  5    => :admin
  2    => :referee
  1    => :commissioner
  else => :member
}

pub table Role.with_article(self) -> Str {
  :member       => "a member"
  :referee      => "a referee"
  :commissioner => "a commissioner"
  :admin        => "an admin"
}
