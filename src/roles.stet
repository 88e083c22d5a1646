// The kinds of people who sign in.
import json { Json }

pub const instructor_rank = 2

// A rank is the number that's stored with an account. A higher one includes the lower ones.
pub table Role | rank: Int {
  student      | 0
  assistant    | 1
  instructor   | instructor_rank
}

pub Role is Json

pub fn Role.of_rank(rank: Int) -> Role {
  Role.all.first_where(role => role.rank == rank) else panic("an account has an unknown rank")
}
