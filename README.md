# Counsel for the Pig

A terminal game. Petronilla the sow stands accused of eating the abbot's garden, and you are her advocate. You have three days to search the village and three witnesses to summon, and each of them will say everything they know.

    stet build
    tmp/main        # a case picked at random
    tmp/main 9      # one of the cases, from 1 to 999

It looks best at 80 by 24 or more, on a dark background. Nothing is saved.

## Playing

| Key | What it does |
|-|-|
| Arrows, WASD or HJKL | Walk, at 2 minutes a step. Walk into someone to talk. |
| Enter | Ask about the selected claim, which takes 30 minutes. |
| `b` | Buy ale, to hear all that someone knows. It takes 2 hours and one of your 4 pennies. |
| Esc | Leave a conversation or a list. |
| `n` | Open the notebook, which shows how the judge would rule on what you have heard. |
| `c` | Choose the witnesses. From there, `t` begins the trial. |
| `?`, `q` | Read some advice, or quit. |

The judge accepts a claim only when every challenge to it is defeated, and only an accepted claim defeats another. Here Ralph restores what Cuthbert says, so the accusation falls:

    ✗ Brother Bede: the pig was seen eating the cabbages
    ✓ └ Cuthbert: Brother Bede is nearly blind
    ✗   └ Brother Odo: the accuser has new spectacles
    ✓     └ Ralph: the spectacles have no glass in them

But Cuthbert also saw her at the pear tree, and you won't know that until you buy him ale or put him on oath.

## What's proved

- The judge always finishes. He accepts a statement exactly when every challenge to it that was heard is defeated, and defeats one exactly when an accepted statement challenges it.
- A circle of challenges stays unresolved, unless an accepted statement outside it challenges one of its members.
- The pig is convicted exactly when an accusation is accepted, and found innocent exactly when every accusation that was heard is defeated. Otherwise the verdict is "not proven".
- The court hears every statement of the monks and the witnesses, and nobody else's. The order of the witnesses never changes the verdict.
- Every case that is dealt has up to three villagers who clear her. That holds because it's checked on every deal, and a draft that fails is thrown away. That dealing ends is tested, for all 999 cases.
- Someone who is asked about a claim keeps back nothing of their own that the judge would count as a challenge to it, if everyone testified. Each lead that they give is such a challenge. Their answer is right about whether there's any challenge, and about whether one is still missing from your notebook.
- At most three people are summoned, and they are all villagers whom you have met.
- The clock never passes the third day, and no question or jug of ale begins after dusk.

The rest is only tested: that the screens pass your witnesses to the court and show what it found, what the judge says aloud, that a conversation's screens ask the right person and put the answer into the right words, which leads people know of, the work that they're described at, what walking costs, and that everyone can be reached in time. A scripted advocate who goes only by the notebook has to win at least 90 of the first 100 cases.

## The code

| In src/ | What it has |
|-|-|
| judge, judge_lemmas, court | Weighing statements, the verdict, and their proofs |
| tales.txt, tales, drafts, cases | What people can say, and how a case is made from it |
| village.txt, village, people, daylight | The map, the cast and the clock |
| inquiry, notebook | What the advocate may do, and what they learn |
| trial | The trial's scenes, and the judge's words |
| app, view, pages, the other views, outline, look | The screens and their keys |
