// The list of classes, which the coordinator keeps.
import calls { Edit, Seen }
import server/backend { User }
import ./access
import ./names
import ./roll { Class, ClassId, ClassName, Room }
import ./state { State }

pub data ClassDetails { name: ClassName, room: Room }
pub data ListedClass { key id: ClassId, details: ClassDetails }

fn details_of(class: Class) -> ClassDetails { ClassDetails { name: class.name, room: class.room } }

export query list(user: User, db: State) -> List<ListedClass> {
  pass = access.staff_pass(user, :volunteer)
  access.classes(db, pass).map(class => ListedClass { id: class.id, details: details_of(class) })
}

export mutation add(user: User, edit db: State, details: ClassDetails) -> ClassId {
  pass = access.staff_pass(user, :coordinator)
  id = ClassId(db.new_id())
  save(edit db, pass, id, details)
  id
}

export mutation update(
  user: User,
  edit db: State,
  id: ClassId,
  change: Edit<ClassDetails>,
) -> ClassDetails {
  pass = access.staff_pass(user, :coordinator)
  details = change.over(details_of(access.class(db, pass, id)))
  save(edit db, pass, id, details)
  details
}

export mutation remove(user: User, edit db: State, seen: Seen<ListedClass>) {
  pass = access.staff_pass(user, :coordinator)
  id = seen.value.id
  class = access.class(db, pass, id)
  seen.check_unchanged(ListedClass { id, details: details_of(class) })
  if access.learners(db, pass).any(learner => learner.class_id == id) {
    fail calls.invalid("Move {class.name}'s learners to another class first.")
  }

  if db.has_had_lessons(id) {
    fail calls.invalid("{class.name} can't be removed, since it's in the log.")
  }

  db.classes.remove(id)
  db.plans.remove(id)
  db.dismissals.remove(id)
}

fn save(edit db: State, pass: access.StaffPass, id: ClassId, details: ClassDetails) {
  if access.classes(db, pass).any(it => it.id != id and names.read_alike(it.name, details.name)) {
    fail calls.invalid("There's already a class with that name.", field: "name")
  }

  db.classes.put(id, Class { id, name: details.name, room: details.room })
}
