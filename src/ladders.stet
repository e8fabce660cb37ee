// The ladder, which everyone may read and trainers set.
import calls { Edit }
import server/backend { Now, Staff, User }
import ../share/ladder { Ladder }
import ./calendar
import ./state { State }

export query current(_user: User, db: State, now: Now) -> Ladder? {
  calendar.ladder_on(db, calendar.today(db, now))
}

// allow(mass-assignment): a trainer is meant to set every part of a ladder.
export mutation set(_trainer: Staff, edit db: State, change: Edit<Ladder?>) -> Ladder? {
  ladder = change.over(db.ladders.get(calendar.beginning))
    else fail calls.invalid("The ladder needs at least one rung.")
  db.ladders.put(calendar.beginning, ladder)
  ladder
}
