// Each account has one role, which is saved as its rank (`user.role`). Assistants and
// choreographers are the staff, and an export that takes `Staff` in place of `User` refuses a
// dancer.
import calls

pub type Role = dancer | assistant | choreographer

// The gap is for roles that are added later, since a saved rank can't change its meaning.
pub table Role.rank(self) -> Int {
  :dancer        => 0
  :assistant     => 1
  :choreographer => 5
}

pub fn with_rank(rank: Int) -> Role {
  Role.all.filter(role => role.rank() <= rank).max_by(role => role.rank()) else :dancer
}

pub fn is_staff(rank: Int) -> Bool { rank >= Role.assistant.rank() }
pub fn is_choreographer(rank: Int) -> Bool { rank >= Role.choreographer.rank() }

// The rules and the claims rest on those two tests. Accounts are saved with these very ranks.
claim Role.dancer.rank() == 0 and Role.assistant.rank() == 1 and Role.choreographer.rank() == 5

claim every role: Role {
  is_staff(role.rank()) == (role is not :dancer)
    and is_choreographer(role.rank()) == (role is :choreographer)
}

pub fn check_staff(rank: Int) {
  if not is_staff(rank) {
    fail calls.forbidden("That's only for assistants and the choreographer.")
  }
}

pub fn check_choreographer(rank: Int) {
  if not is_choreographer(rank) { fail calls.forbidden("Only the choreographer can do that.") }
}
