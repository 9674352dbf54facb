# Notes

## Rules that must always hold
1. The judge accepts a statement when, and only when, every challenge to it that was heard has been defeated. Only an accepted statement defeats another.
2. A circle of statements that nothing outside it settles proves nothing. So an accusation whose only live challenge is caught in one doesn't stand, and if no other stands, the pig goes free as "not proven".
3. The pig is convicted when, and only when, an accusation is accepted.
4. A witness whom I summon says everything they know, and a villager whom I don't summon says nothing.
5. The order of testimony never changes the verdict.
6. Every case can be won, with witnesses whom I can reach and summon in time.
7. I get three days, three witnesses and four pennies, and no more.
8. A person whom I ask about a claim keeps back nothing of their own that challenges it, and nothing that they say about who contradicts it is at odds with what the judge would count as a challenge.
9. The notebook's forecast gives away nothing that I haven't heard.
10. I meet someone only by standing beside them, before dusk.
11. The trial begins, or I go to bed early, only when I've been asked and have answered `y`.
12. Looking at "Where to?", being asked about the trial or bed and saying no, a refused journey and a refused `u` change nothing: not the clock, my pennies, my notebook, my witnesses or where I stand. Nor do they tell me anything of what anyone has to say, beyond my notebook.
13. A journey ends at just the time and place that its row showed. It goes only where I could have walked, at a walker's pace, and no walk by hand gets me to that person sooner.
14. Taking back a journey puts me on just the square, at just the time, from which it set out.

## Other rules
The case:
- There are two monks and three charges, which may all come from one of them. The monks can be questioned like anyone else, but can't be summoned.
- A monk may know nothing at all. Ale for him costs the same, and he says that he has nothing to tell.
- Two more accusations are held by villagers, and count only if those villagers are summoned.

The village:
- Standing beside someone means being within one square of them, and a diagonal counts.
- What's begun before dusk may be finished.
- A person shows on the map when they're near, have been met, or have a lead pointing to them.
- The caption under the map lists who is in sight and every lead, except beside someone or where the day begins. If it needs more room, the map gives up rows and scrolls.

Conversations:
- Until I leave a conversation, the person is described at the work where I found them, even after noon.
- A denial and the statement that it denies challenge each other. An ordinary reply challenges one way only.
- I can ask anyone about a claim that I've heard, but about a lead only its speaker. The same question can't be put to the same person twice.
- Someone who is asked about a claim tells the claim itself if it's theirs, and each of their own challenges to it, leaving out what I've heard. They name the people they know of whose challenges aren't in my notebook yet.
- They end with "There was somebody contradicting" if a challenge is left that isn't in my notebook, "Nobody else contradicts" if every challenge is there as a statement or a lead, and "Nobody contradicts" if nothing in the case challenges the claim.
- A question about someone's own claim, once I've heard it, reads "You ask Cuthbert who disputes the claim that …". One about another's claim names whose it is.
- Each person can be bought one jug of ale, even if they have nothing new to tell.

Journeys:
- "Where to?" lists nobody who doesn't show on the map. A row gives the person, the place where I'd find them, the time at which I'd arrive ("now" if I'm beside them) and any lead. If I couldn't arrive before 18:00, it says "not today" for the place and time, and the journey is refused.
- Those whom I can reach come first. Within each group, leads come first, then the earliest arrival, then the alphabet, with monks under their own names. "Go to bed" is always last.
- From the map, the list opens with its first row selected. From the notebook, it's refused if the selected speaker isn't listed. Either way, Esc goes to the map. On the morning of the trial there is no list.
- Among equally quick journeys, it's always the same one. Each step goes around people where they are when it begins, and I may wait for someone who is in the way to leave at noon. If I can't catch someone before 12:00, I make straight for their afternoon place, and wait there if I'm early.
- A journey ends in conversation, and I meet nobody whom I pass.
- Footprints show the way of the last journey on which I took a step, until I next move, sleep or take a journey back. They cover nobody who shows on the map, and leave no gap that would give away someone who doesn't.

Taking back a journey:
- `u` works once, asks nothing and leaves me on the map. "You think better of going to Ralph." takes the place of the line of keys until the next key.
- A step by hand, a question, a jug of ale or going to bed ends the chance. What takes no time doesn't, such as walking into a wall, a refused question or a summons.
- A journey that was all waiting can be taken back like any other. Choosing someone whose row says "now" is no journey, so the one before it is still the last.
- The lines of keys offer `u` just when it would work. At other times, on the map or in a list of claims, it's refused with a reason.

Bed and the trial:
- "Go to bed?" and "Begin the trial?" give the daylight that would be given up, in hours and minutes, leaving out a part that is zero. For bed that's the rest of today until 18:00, and the trial adds 12 hours for each later day.
- While either is up, no key of the game does anything but `y`, `n` and Esc, not even `q`.
- On day 3, "Go to bed?" adds that the trial comes next. On any day, `y` sets the clock to 18:00, and night falls.
- The trial may begin early. After the third night it's all that is left, though the witnesses can still be changed.
- "Begin the trial?" is asked even on the morning of the trial, when it says nothing of daylight. It names the witnesses in the order in which they'll be sworn, or says that nobody is summoned, and counts any empty places. It says nothing of how the trial will go, so the list and its forecast are hidden while it's up.
