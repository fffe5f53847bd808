// Each account has one role, which is saved as its rank (`user.role`). An export that takes `Staff`
// in place of `User` refuses anyone but an editor.

pub type Role = officer | editor

// The gap is for roles that are added later, since a saved rank can't change its meaning.
pub table Role.rank(self) -> Int {
  :officer => 0
  :editor  => 5
}

pub fn is_editor(rank: Int) -> Bool { rank >= Role.editor.rank() }

pub fn with_rank(rank: Int) -> Role {
  if is_editor(rank) { :editor } else { :officer }
}
