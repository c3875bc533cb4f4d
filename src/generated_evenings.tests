// Plays generated evenings against the server, and compares its replies with those of the model.
import server/scenarios { kill, start }
import ./corrections { groups }
import ./helpers { at_center }
import ./model { class_names }
import ./model_steps { Lesson, Play, Step }

fn expect_agreement(play: Play) {
  expect groups(play.center) == play.model.ranking().map(title => {
    group = play.model.group(title).sorted_by(it => play.model.class_of[it])
    "{title}: {group.join(" ")}"
  })
}

test "the server matches the model after every step, and after a restart" (
  earlier: [Lesson; 5],
  steps: List<Step>,
) with scenarios {
  set_time_limit(10m)
  at_center(center => {
    var play = Play { center }
    for person in 0..5 { play.take_step(:arrive(person, false)) }
    for step in earlier.map(it => Step.teach(it)) + steps {
      play.take_step(step)
      expect_agreement(play)
    }

    kill()
    start([])
    expect_agreement(play)
  })
}
