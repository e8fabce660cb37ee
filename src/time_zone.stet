// The time zone that says when the workshop's day begins.
import calls { Edit }
import text_search
import tzdata
import unicode
import server/backend { Staff, Tx }
import ./calendar
import ./state { State }

export query current(_: Staff, db: State) -> Text { db.time_zone }

export query search(_: Staff, words: Text) -> List<Text> {
  wanted = unicode.words(words).join("_")
  var found = tzdata.names().filter(name => text_search.contains(name, wanted))
  found.truncate(20)
  found
}

export mutation set(_: Staff, edit db: State, edit tx: Tx, change: Edit<Text?>) -> Text? {
  name = change.over(some(copy db.time_zone)) else ""
  if tzdata.load(name) is none { fail calls.invalid("Choose a time zone from the list.") }

  today = calendar.today(db, tx.now)
  db.time_zone = name

  // Otherwise a day that has been weighed would be tomorrow again, and its ladder could be changed.
  if db.has_begun_weighing() and calendar.today(db, tx.now) < today {
    fail calls.invalid("It's still yesterday there. Change this once their day has begun.")
  }

  name
}
