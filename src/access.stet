// Who may see and do what. Queries and mutations get their rows from these functions, and don't
// test the user themselves. An export that takes `Staff` is for safety managers alone.
import server/backend { User }
import ./roles
import ./state { Briefing, State }

pub fn is_manager(user: User) -> Bool { roles.with_rank(user.role) is :manager }

// Safety information is never kept from anyone in the firm. The newest comes first.
pub fn briefings(db: State, _user: User) -> List<(Text, Briefing)> {
  db.briefings.all().reversed().to_list()
}
