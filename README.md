# Counsel for the Pig

This is a game of deduction for the terminal. Petronilla the sow stands accused of eating the abbot's garden, and you are her advocate. You have three days to search the village and three witnesses to summon. The catch is that each of them will say everything they know.

    stet build
    tmp/main        # a case picked at random
    tmp/main 9      # one of the cases, from 1 to 999

A number always gives the same case, and nothing is saved. The game looks best on a dark background, and cuts off some text on a terminal smaller than 80 by 24.

## How to play

Find people at their work, and ask them about one another's claims. Each day begins at the pound at 6:00 and ends at 18:00, and people change their place of work at noon. When you're ready, summon up to three villagers whom you have met. The monks always testify, and the pig goes free if the judge accepts no accusation.

| Key | What it does |
|-|-|
| Arrows, WASD or HJKL | Walk, at 2 minutes a step. Walk into someone to talk. |
| Enter | Ask about the selected claim, which takes 30 minutes. |
| `b` | Buy ale, to hear all that someone knows. It takes 2 hours and one of your 4 pennies. |
| `g` | Open "Where to?", to go the quickest way to anyone who shows on the map, or to bed. From the notebook, it opens with the speaker selected. |
| `u` | Take back your last journey, from the map or a list of claims, if you have spent no time since. A first meeting goes back with it, so if you have summoned that person, dismiss them first. |
| `n` | Open the notebook, which shows how the judge would rule on what you have heard. |
| `c` | Choose the witnesses. From there, `t` asks whether to begin the trial. |
| `y` | Say yes to bed or the trial. `n` or Esc goes back to the list. |
| Esc | Leave a conversation or a list. |
| `?`, `q` | Read some advice, or quit. |

Reading the notebook and choosing witnesses take no time.

### A first answer

Run `tmp/main 9`, and then:

1. Press Enter to read the charges, and Enter again to go into the village. You are the `@`.
2. Press Left four times. Brother Bede and Cuthbert come into sight.
3. Press `g`, Down and Enter to go to Cuthbert. It's 6:34, and the charge about the cabbages is selected.
4. Press Enter to ask about it. He says that "Brother Bede cannot tell a pig from a pew".
5. Press Esc to leave him, and `n` to open the notebook. His answer is under the charge that it challenges:

```
✓ Brother Bede: the pig was seen eating the cabbages             worth asking
  └ Cuthbert: Brother Bede is nearly blind                       worth asking
✓ Brother Bede: the pig's tracks were in the leek bed            worth asking
✓ Brother Odo: the pig confessed to eating the marrow            worth asking
```

A ✓ marks a claim that the judge would accept. Cuthbert's has no mark, because you haven't summoned him.

The judge accepts a claim only when every challenge to it is defeated, and only an accepted claim defeats another. At this trial, Brother Odo will contradict Cuthbert. But if you summon Ralph as well, he restores what Cuthbert says, and the accusation falls:

```
✗ Brother Bede: the pig was seen eating the cabbages
✓ └ Cuthbert: Brother Bede is nearly blind
✗   └ Brother Odo: the accuser has new spectacles
✓     └ Ralph: the spectacles have no glass in them
```

Cuthbert also saw her at the pear tree, and you may not learn that until you buy him ale or put him on oath.

## What's proved

The compiler proves these rules for any one attempt at a case. It isn't proved that the game never crashes or hangs.

**The trial is fair.** The court hears all that the monks and your witnesses know, and nobody else. The judge always finishes, and follows the rule above. A circle of challenges that nothing outside it settles stays unresolved. The pig is guilty exactly when an accusation is accepted, and innocent exactly when every one that was heard is defeated. Otherwise the verdict is "not proven". The order of the witnesses never changes the verdict, and the last page's heading gives it truly.

**People answer honestly.** Someone who is asked about a claim keeps back no challenge of their own, passes on those that they know of, and is right about whether there are more. Ale brings out all that they know. After the charges, the notebook takes down just the words that you're told, and never loses any.

**The forecast gives nothing away.** It depends only on what you have heard. If the monks and your witnesses have no more to say, the trial has the same verdict.

**The limits hold.** You get three days, four pennies and at most three witnesses, all of them villagers whom you have met. You meet someone only from beside them, before dusk. A step, a question and a jug cost just what the table says, and a question or jug that's refused costs nothing. You begin the trial or go to bed early only by answering `y`, and saying no costs nothing.

**Journeys are true to their rows.** A journey goes only where you could walk, and ends at its row's time and place. No way of walking and waiting gets there sooner. Looking at the rows costs nothing, and they give away nothing that anyone has to say.

**Taking back a journey is exact.** It restores the square, the time and the people whom you had met, and leaves your notebook, pennies and witnesses alone. It never gives back the time of a question or a jug, and when it's refused it changes nothing.

One rule is checked on every deal: up to three villagers can clear her. The dealer tries that, and throws away a draft that fails.

## What's only tested

All 999 cases are dealt, and tried with all 176 sets of witnesses. In each, one to four sets free her, each of those has three witnesses, and clearing her needs a restored claim. Any three villagers can be reached and summoned on the first day, and nobody's post can shut you in.

The rest is tested on examples and on randomly drawn games:

- The screens print the right words and marks, fit in 80 by 24, and show no words before the trial that you haven't heard. Only the verdict's heading is proved.
- "Where to?" and the questions about bed and the trial can be read even at 70 by 20.
- Each key does its job, and a retry starts the same case afresh.
- The notebook has no leads but those that people gave you, and the statements that their words lead back to.
- Cases are drafted, and the village is laid out, as intended.
- A scripted advocate who goes only by the notebook wins at least 90 of the first 100 cases. It isn't guaranteed that you can find out who the winning witnesses are in time.

## The code

SPEC.md is the brief, and NOTES.md has the rules in detail. `stet prove` proves the claims, and `stet test --scripts` runs the tests.

| In src/ | What it has |
|-|-|
| statements, judge, judge_lemmas, court | Weighing statements, the verdict, and their proofs |
| tales.txt, tales, drafts, cases | What people can say, and how a case is made from it |
| village.txt, village, people, daylight | The map, the cast and the clock |
| journeys, journeys_lemmas, destinations | The quickest way to someone, its proof, and the rows of "Where to?" |
| inquiry | The state of the three days, and the rules that it always keeps |
| inquiry_moving, inquiry_journeys, inquiry_talk, inquiry_summonses, inquiry_forecast | What the advocate may do, and the forecast |
| notebook | What the advocate has learned |
| trial | The trial's scenes, and the judge's words |
| main, app, view | The terminal, the moves between screens, and the choice of which to draw |
| pages, and the views named for a screen | The screens and their keys |
| shared_view, outline, look | What the screens share |
| keyboard.tests, player.tests, routes.tests | The tests' helpers: named keys, a player with no terminal, and the way on foot |
| travel.tests, take_back.tests, bed.tests, begin_trial.tests, advocate.tests | Tests of play that spans modules. The other tests are named for their module |

test/run.stet wins a case in the built program.
