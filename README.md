# Counsel for the Pig

A terminal game. Petronilla the sow stands accused of eating the abbot's garden, and you are her advocate. You have three days to search the village and three witnesses to summon, and each of them will say everything they know.

    stet build
    tmp/main        # a case picked at random
    tmp/main 9      # one of the cases, from 1 to 999

It looks best on a dark background, and cuts off some text on a terminal smaller than 80 by 24. Nothing is saved.

## Playing

| Key | What it does |
|-|-|
| Arrows, WASD or HJKL | Walk, at 2 minutes a step. Walk into someone to talk. |
| `g` | Open "Where to?". Enter goes straight to anyone who shows on the map, in the time that the quickest walk would take, or to bed. In the notebook, it opens with the speaker selected. |
| `u` | Take back your last journey, from the map or a list of claims, if you have spent no time since. A first meeting at its end is taken back too, so if you have summoned that person, dismiss them first. |
| Enter | Ask about the selected claim, which takes 30 minutes. |
| `b` | Buy ale, to hear all that someone knows. It takes 2 hours and one of your 4 pennies. |
| Esc | Leave a conversation or a list. |
| `n` | Open the notebook, which shows how the judge would rule on what you have heard. |
| `c` | Choose the witnesses. From there, `t` asks "Begin the trial?" |
| `y`, `n` or Esc | Answer that question, or "Go to bed?": `y` goes ahead, and `n` or Esc goes back to the list. No other key of the game works until you do. |
| `?`, `q` | Read some advice, or quit. |

The judge accepts a claim only when every challenge to it is defeated, and only an accepted claim defeats another. Here Ralph restores what Cuthbert says, so the accusation falls:

    ✗ Brother Bede: the pig was seen eating the cabbages
    ✓ └ Cuthbert: Brother Bede is nearly blind
    ✗   └ Brother Odo: the accuser has new spectacles
    ✓     └ Ralph: the spectacles have no glass in them

But Cuthbert also saw her at the pear tree, and you may not learn that until you buy him ale or put him on oath.

## What's proved

These rules hold within one attempt at a case. What the screens print is only tested, apart from the verdict's heading, and so is that each key does its job. It isn't proved that the game never crashes or hangs.

The judge and the trial:
- The judge always finishes. He accepts a statement exactly when every challenge to it that was heard is defeated, and defeats one exactly when an accepted statement challenges it.
- A circle of challenges stays unresolved, unless an accepted statement outside it challenges one of its members.
- The pig is convicted exactly when an accusation is accepted, and found innocent exactly when every accusation that was heard is defeated. Otherwise the verdict is "not proven".
- The court hears every statement of the monks and the witnesses, and nobody else's. The order of the witnesses never changes the verdict.
- The courtroom swears the monks, then the witnesses whom you summoned, in order, and nobody else. The heading on its last page is the judge's verdict on their testimony.
- The trial begins only when "Begin the trial?" is up and you press `y`. Putting the question changes only the screen, and while it's up no key changes the clock, your pennies, your notebook, your witnesses, where you stand or who is selected.

Conversations:
- The answer to a question or a jug of ale comes from the person whom you greeted, and the notebook takes down just the words that they tell you.
- Someone who is asked about a claim keeps back nothing of their own that the judge would count as a challenge to it, if everyone testified. Each lead that they give is such a challenge, and every challenge that they know of ends up in your notebook, as a statement or a lead. They're right about whether there's any challenge, and about whether your notebook still lacks even a lead to one.
- A question takes 30 minutes and no money. It's answered exactly when you're with someone before dusk, haven't put it to them before, and it's about a claim that you have heard or a lead to them.
- Ale takes 2 hours and a penny, and brings out all of that person's statements. It's sold exactly when you're with someone before dusk, have a penny, and haven't bought them a jug before, even if they have nothing new to tell. You have four pennies, and never get another.
- A refused question or jug costs nothing and tells you nothing. After the charges, nothing else adds to the notebook, and nothing is ever taken out of it.

The notebook's forecast:
- It's the judge's ruling on just those statements of the monks and your witnesses that you have heard.
- Nothing that you haven't heard makes a difference to its verdict or its marks.
- If the monks and your witnesses have no more to say, the trial has the same verdict.

The village:
- You can meet someone exactly when it's before dusk and you stand within one square of where they're at work. There's no other way to meet them.
- At most three people are summoned, and they are all different villagers whom you have met. A summons or a dismissal takes no time, and nothing else changes the witnesses.
- You move only by a step of one square onto open ground, which takes 2 minutes, by making a journey or taking it back, or by waking at the pound.
- The clock goes back only when you take back a journey, and never passes the third day. No day ends before dusk, unless you go to bed or begin the trial, and no step, question or jug of ale begins after dusk. The game is on the map only by day, so there's no way back to it after the third night.

Journeys and bed:
- "Where to?" lists just those who are in sight, have been met or have a lead to them, and a row has a lead exactly when you do.
- A row's journey goes only by waits and by steps that you could take by hand, at 2 minutes each. It ends before dusk, beside where that person is then at work, and no way of walking and waiting gets there sooner. Someone is out of reach for today only if no such way gets there before dusk.
- Going to someone ends at the time and place of their row, in conversation with them. You meet nobody else, and your notebook and pennies stay as they were.
- Opening the list, looking through it, a refused journey and saying no to bed don't change the clock, your pennies, your notebook, your witnesses or where you stand. The rows give away nothing of what anyone has to say, beyond what's in your notebook.
- You go to bed early only when "Go to bed?" is up and you press `y`, which sets the clock to 18:00. Otherwise dusk comes only during a step, a question or a jug of ale.

Taking back a journey:
- It puts you on the map, on just the square and at just the time from which your last journey set out, with no footprints, and having met just those whom you had met then. Choosing someone who takes no time to reach is no journey.
- It works exactly when that journey hasn't been taken back, the clock hasn't moved since it ended, and all of your witnesses were met before it. Only `u` does it, on the map or in a list of claims.
- It leaves your notebook, pennies and witnesses as they are, and it never gives back the time of a question or a jug of ale.
- When it's refused, nothing changes but the reason that's shown.

## What's checked on every deal

Every case that is dealt has up to three villagers who clear her. That's proved only because the dealer tries it, and throws away a draft that fails.

## What's only tested

For every input:
- All 999 cases can be dealt, and each is tried with all 176 sets of witnesses. One to four sets free her, each of those has three witnesses, and clearing her always needs a restored claim.
- Any three villagers can be reached and summoned on the first day, and nobody's post can shut you in.

On drawn cases and on examples:
- What the screens print, apart from the verdict's heading: the testimony, what the judge says aloud and his marks, the words of an answer, the work that people are described at, who shows on the map, and the solution.
- That no text is cut off at 80 by 24, and that the caption under the map names every lead.
- That `t` puts the question, what it says, that all of it can be read at 80 by 24 and at 70 by 20, that `n` and Esc go back to the list, and that other keys leave it up.
- How "Where to?" prints its rows, their order and which is selected, and that each can be reached at 70 by 20. That a journey makes straight for an afternoon place before it waits. The footprints, and what the question about bed says.
- That the lines of keys offer `u` just when it would work, and what the screen says after it.
- That the notebook has no lead but those that people gave you, and the statements that their words lead back to.
- That the notebook and the list of witnesses show the proved forecast, and that no screen before the trial prints words that you haven't heard.
- That each key does what it should, that the courtroom pages through every scene, and that a retry starts the same case afresh.
- How a case is drafted, including who knows of which lead, which ground is open, and where people work.
- The difficulty. A scripted advocate who goes only by the notebook has to win at least 90 of the first 100 cases. That you can find out who the winning witnesses are in time isn't guaranteed.

## The code

| In src/ | What it has |
|-|-|
| judge, judge_lemmas, court | Weighing statements, the verdict, and their proofs |
| tales.txt, tales, drafts, cases | What people can say, and how a case is made from it |
| village.txt, village, people, daylight | The map, the cast and the clock |
| journeys, journeys_lemmas, destinations | The quickest way to someone, its proof, and the rows of "Where to?" |
| inquiry, inquiry_lemmas, notebook | What the advocate may do, what they learn, and the forecast's proofs |
| trial | The trial's scenes, and the judge's words |
| app, view, pages, the other views, outline, look | The screens and their keys |
