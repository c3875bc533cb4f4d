// The center's time zone, which decides when one evening ends and the next begins.
import calls { Edit }
import server/backend { User }
import ./access
import ./center_clock
import ./state { State }

export query name(user: User, db: State) -> Text {
  _ = access.staff_pass(user, :coordinator)
  db.zone_name
}

export mutation update(user: User, edit db: State, change: Edit<Text>) -> Text {
  _ = access.staff_pass(user, :coordinator)
  set(edit db, change.over(db.zone_name).trim())
  db.zone_name
}

pub fn set(edit db: State, zone_name: Str) {
  if not center_clock.is_known_zone(zone_name) {
    fail calls.invalid("That isn't a time zone. Write one like Europe/London or America/Chicago.")
  }

  db.zone_name = zone_name
}
