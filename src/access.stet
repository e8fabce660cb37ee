// Who may see and do what. Queries and mutations ask these functions, and don't test the user
// themselves. The page is sent `allowed`, so it offers only what the server would accept.
import calls
import server/backend { User }
import ./roles { Role }

pub type Action = see_everyone | weigh | run_workshop

// The first row that matches wins.
table may(role: Role, action: Action) -> Bool {
  :trainer | _                       => true
  :weigher | :see_everyone or :weigh => true
  _        | _                       => false
}

table refusal(action: Action) -> Str {
  :see_everyone => "Only a weigher or a trainer can see everyone's weights."
  :weigh        => "Only a weigher or a trainer can record weights."
  :run_workshop => "Only a trainer can do that."
}

pub fn allowed(user: User) -> List<Action> {
  Action.all.filter(action => may(roles.with_rank(user.role), action))
}

// In a mutation, `rank` is `tx.role`, which is the one that `State.rules` goes by.
pub fn permit(rank: Int, action: Action) {
  if not may(roles.with_rank(rank), action) { fail calls.forbidden(refusal(action)) }
}
