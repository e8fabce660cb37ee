// The ladder, which everyone who is signed in may read.
import server/backend { User }
import ../share/ladder { Ladder }
import ./state { State }

export query current(_user: User, db: State) -> Ladder? {
  db.ladders.all().reversed().limit(1).values().first()
}
