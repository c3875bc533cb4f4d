import server/scenarios
import ./account { signed_in }
import ./board
import ./classes { ClassDetails }
import ./helpers { at_sample_center }
import ./learners { LearnerDetails }
import ./main { play }
import ./roll { ClassName }
import ./topics { TopicDetails }

table Spacing | text: Str {
  space       | " "
  no_break    | "\u{a0}"
  tab         | "\t"
  zero_width  | "\u{200b}"
  soft_hyphen | "\u{ad}"
  direction   | "\u{200e}"
  nothing     | ""
}

test "no two learners, classes or topics have names that read alike" (spacing: [Spacing; 4])
    with scenarios {
  set_time_limit(5m)
  play(() => {
    admin = signed_in("admin")
    extra = spacing.map(it => Text(it.text))
    alike = ClassName.of("{extra[0]}ann{extra[1]} {extra[2]}LEE{extra[3]}") else never
    tries: List<(ClassName, Int)> = [("Ann Lee", 200), (alike, 400), ("Annlee", 200)]
    for (name, status) in tries {
      replies = [
        admin.post_call(Server.learners.add(LearnerDetails { name, class_id: none })),
        admin.post_call(Server.classes.add(ClassDetails { name, room: "Hall" })),
        admin.post_call(Server.topics.add(TopicDetails { title: name })),
      ]

      expect replies.map(it => Int(it.status())) == [status; 3]
    }
  })
}

test "a straight apostrophe and a curly one make two names" with scenarios {
  at_sample_center(sample => {
    var center = copy sample
    center.add_learner("Pat O'Neil", "Ash")
    center.add_learner("Pat O’Neil", "Ash")
    expect center.tina.send(Server.board.tonight()).enrolled == 23
  })
}
