// Each account has one role, which is saved as its rank (`user.role`). An export that takes `Staff`
// in place of `User` refuses anyone whose rank is below the staff's.

pub table Role   | title: Str {
  member         | "Member"
  staff          | "Desk staff"
  head_librarian | "Head librarian"
}

// The gap is for roles that are added later, since a saved rank can't change its meaning.
pub table Role.rank(self) -> Int {
  :member         => 0
  :staff          => 1
  :head_librarian => 5
}

pub fn with_rank(rank: Int) -> Role {
  Role.all.filter(role => role.rank() <= rank).max_by(role => role.rank()) else :member
}

// The rules compare ranks, so a slip in the table would change who they let in.
claim 0 == Role.member.rank() < Role.staff.rank() < Role.head_librarian.rank()
claim every role: Role { with_rank(role.rank()) == role }
