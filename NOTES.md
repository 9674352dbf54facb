# Notes

## Open questions
- Should `u` still work after a question, a jug of ale or going to bed? The ticket names only a step as ending the chance. For now these end it too, since getting their time back would give me more than three days (rule 7), and getting a penny back more than four (rule 12).
- Should someone whom I first met by a journey stay met when I take it back? For now they don't, or I could find witnesses without spending any of my three days (rule 7). So `u` is refused while they're summoned.

## Rules that must always hold
1. The judge accepts a statement when, and only when, every challenge to it that was heard has been defeated. Only an accepted statement defeats another.
2. A circle of statements that nothing outside it settles proves nothing.
3. The pig is convicted when, and only when, an accusation is accepted.
4. A witness whom I summon says everything they know, and a villager whom I don't summon says nothing.
5. The order of testimony never changes the verdict.
6. Every case can be won, with witnesses whom I can reach and summon in time.
7. I get three days and three witnesses, and no more.
8. Nothing that a person tells me about who contradicts a claim is at odds with what the judge would count as a challenge.
9. A person whom I ask about a claim keeps back nothing of their own that challenges it.
10. An accusation whose only live challenge is caught in a circle isn't accepted, so it doesn't stand. If no other stands, the pig goes free as "not proven".
11. The notebook's forecast gives away nothing that I haven't heard.
12. I get four pennies, and no more.
13. I meet someone only by standing beside them, before dusk.
14. The trial begins only when I've been asked and have answered `y`.
15. Being asked, and saying no, changes nothing: not the clock, my pennies, my notebook, my witnesses or where I stand.
16. A journey ends at just the time and place that its row showed. It goes only where I could have walked, at a walker's pace, and no walk by hand gets me to that person sooner.
17. Looking at "Where to?", a refused journey and saying no to bed cost nothing, and tell me nothing of what anyone has to say beyond my notebook.
18. I go to bed early only when I've been asked and have answered `y`.
19. Taking back a journey puts me on just the square, at just the time, from which it set out.
20. A refused `u` changes nothing.

## Other rules
- There are two monks and three charges, which may all come from one of them. Both always testify, can be questioned like anyone else, and can't be summoned.
- A monk may know nothing at all. Ale for him costs the same, and he says that he has nothing to tell.
- Two more accusations are held by villagers, and count only if those villagers are summoned.
- Every case needs all three witnesses, and no more than four sets of them free her. Clearing her always needs a claim to be restored.
- A day runs from 6:00 to 18:00, and people change their place of work at noon. What's begun before dusk may be finished. Each morning begins at the pound.
- Standing beside someone means being within one square of them, and a diagonal counts.
- Until I leave a conversation, the person is described at the work where I found them, even after noon. Once I leave, they're wherever the clock puts them.
- In conversation, a claim is contradicted by just those statements that the judge would count as challenges to it, if everyone testified. A denial and the statement that it denies challenge each other. An ordinary reply challenges one way only.
- Someone who is asked about a claim tells the claim itself if it's theirs, and each of their own challenges to it, leaving out what I've heard. They name the people they know of whose challenges aren't in my notebook yet.
- They end with "There was somebody contradicting" if a challenge is left that isn't in my notebook, "Nobody else contradicts" if every challenge is there as a statement or a lead, and "Nobody contradicts" if nothing in the case challenges the claim.
- A question about someone's own claim, once I've heard it, reads "You ask Cuthbert who disputes the claim that …". One about another's claim names whose it is.
- The same question can't be put to the same person twice. A refused question, the notebook and a summons take no time.
- A person shows on the map when they're near, have been met, or have a lead pointing to them.
- The caption under the map lists who is in sight and every lead, except beside someone or where the day begins. If it needs more room, the map gives up rows and scrolls.
- "Where to?" lists just the people who show on the map. A row gives the person, the place where I'd find them, the time at which I'd arrive ("now" if I'm beside them) and any lead. If I couldn't arrive before 18:00, it says "not today" for the place and time, and the journey is refused.
- Those whom I can reach come first. Within each group, leads come first, then the earliest arrival, then the alphabet, with monks under their own names. "Go to bed" is always last.
- From the map, the list opens with its first row selected. From the notebook, it opens with the selected claim's or lead's speaker selected, or is refused if they aren't listed. Either way, Esc goes to the map. On the morning of the trial there is no list.
- A journey is the quickest that steps and waiting allow, and among equally quick ones it's always the same. Each step goes around people where they are when it begins, and I may wait for someone who is in the way to leave at noon. If I can't catch someone before 12:00, I make straight for their afternoon place, and wait there if I'm early.
- A journey opens the conversation as a greeting does, and I meet nobody whom I pass.
- Footprints show the way of my last journey until I next move, sleep or take it back. Choosing someone whom I needn't take a step to reach leaves them as they are. They cover nobody who shows on the map, and leave no gap that would give away someone who doesn't.
- `u` takes back my last journey, once, from the map or a conversation's list of claims. It asks nothing, costs nothing and leaves me on the map with no footprints. "You think better of going to Ralph." takes the place of the line of keys until the next key. On other screens, `u` does nothing.
- A journey that was all waiting can be taken back like any other. Choosing someone whose row says "now" is no journey, so the one before it is still the last.
- Whatever else moves the clock ends the chance: a step by hand, a question, a jug of ale or going to bed. What takes no time doesn't, such as walking into a wall, a refused question or a summons.
- Taking back a journey takes back a first meeting at its end, and leaves my witnesses as they are. If I've summoned that person since, `u` is refused until I dismiss them.
- The lines of keys offer `u` just when it would work. Otherwise it's refused with a reason, and the screen stays where it is.
- "Go to bed" asks first, and gives the rest of today's daylight in the trial question's words for time. On day 3 it adds that the trial comes next. `y` sets the clock to 18:00, and night falls. `n` or Esc goes back to the list, and no other key of the game does anything, not even `q`.
- The trial may begin early. After the third night it's all that is left, though the witnesses can still be changed.
- "Begin the trial?" is always asked, even on the morning of the trial. It names the witnesses in the order in which they'll be sworn, or says that nobody is summoned, and counts any empty places. It says nothing of how the trial will go, so the list and its forecast are hidden while it's up.
- The question gives the daylight that would be given up, in hours and minutes: the rest of today until 18:00, and 12 hours for each later day. A part that is zero is left out, and on the morning of the trial so is the whole sentence.
- Saying no goes back to the list with the same villager selected, and does nothing more. While the question is up, no other key of the game does anything, not even `q`.
- A case's number fixes the case, so a retry has the same statements, with an empty notebook.
