import random
import ./cases { CaseNumber }
import ./statements { Script }

const sample: List<Statement> = [
  Statement { speaker: :odo, is_accusation: true, script: Script { gist: "she ate it" } },
  Statement {
    speaker: :agnes,
    challenges: [0, 2],
    script: Script { gist: "she slept", answers: 0 },
  },
  Statement { speaker: :bede, challenges: [1], script: Script { gist: "she woke", answers: 1 } },
  Statement { speaker: :maud, challenges: [2], script: Script { gist: "he dreamt", answers: 2 } },
]

fn speeches(witnesses: [Person]) -> List<Text> {
  trial = Trial(sample, witnesses)
  trial.order_of_rulings(0).map(id => trial.speech(id))
}

test "the judge works up from what nobody challenges" {
  expect speeches([:agnes, :maud]) == [
    "Maud says that he dreamt. Nobody has challenged that. I accept it.",
    "Brother Bede says that she woke. But I have accepted what Maud says against it. It is defeated.",
    "Agnes says that she slept. That was challenged by Brother Bede, but every challenge is defeated. I accept it.",
    "Brother Odo says that she ate it. But I have accepted what Agnes says against it. The accusation falls.",
  ]
}

test "the judge names a circle, and then what hangs on it" {
  said = speeches([:agnes])
  expect said.size == 3 and said[0].contains("contradicts Agnes, who contradicts it in turn")
  expect said[1].contains("The challenge from Brother Bede is neither accepted nor defeated.")
  expect said[2].ends_with("The accusation is not proven.")
}

test "the judge passes over replies to someone who didn't testify" {
  expect Trial(sample, [:maud])
    .opening(0)
    .contains("I set aside some remarks by Brother Bede and Maud")
  expect not Trial(sample, [:agnes]).opening(0).contains("set aside")
  expect speeches([:maud])
    == ["Brother Odo says that she ate it. Nobody has challenged that. The accusation stands."]
}

test "the judge never leans on a ruling that he hasn't spoken" (number: CaseNumber, seed: Int) {
  var rng = random.new(seed)
  var trial = Trial(cases.deal(number).statements, rng.sample(people.villagers, 3))
  while trial.scene() is not :verdict {
    if trial.scene() is :ruling(_, id) {
      match trial.hearing.findings[id] {
        :accepted(_) => expect trial.challengers(id)
          .all(other => trial.finding_so_far(other) is some(:defeated(_, _)))
        :defeated(_, by) => expect trial.finding_so_far(by) is some(:accepted(_))
        :unresolved => {}
      }
    }

    trial.go_on()
  }

  stands = trial.accusations().any(id => trial.finding_so_far(id) is some(:accepted(_)))
  expect stands == (trial.hearing.verdict is :guilty)
}
