// Who may see and do what. An export that takes `Staff` is only for coaches.
import calls
import server/backend { User }
import ./roles { Role }

// Someone who has been let in to the club. Only this module can make one.
pub check Member { pub readonly id: Text, pub readonly is_coach: Bool }

pub fn member(user: User) -> Member {
  claim succeeds == (user.role >= Role.swimmer.rank())
  claim if succeeds {
    result.id == user.id and result.is_coach == (user.role >= Role.coach.rank())
  }

  if user.role < Role.swimmer.rank() { fail calls.forbidden("A coach hasn't let you in yet.") }
  Member { id: user.id, is_coach: user.role >= Role.coach.rank() }
}
