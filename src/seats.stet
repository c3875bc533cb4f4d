// How many people fit in the side room.
import calls { Edit }
import server/backend { User }
import ./access
import ./seating { Seats }
import ./state { State }

export query count(user: User, db: State) -> Seats {
  _ = access.staff_pass(user, :coordinator)
  db.seats
}

export mutation update(user: User, edit db: State, change: Edit<Seats>) -> Seats {
  _ = access.staff_pass(user, :coordinator)
  db.seats = change.over(db.seats)
  db.seats
}
