# Notes

## Open questions
- **Does an accusation still stand if its only live challenge is caught in a circle?** The spec says that a claim is accepted only when every challenge to it has been defeated, and a challenge in a circle hasn't been. So here it doesn't stand, and the pig goes free as "not proven". The other reading is that such a challenge counts for nothing and she is convicted. Every case can be won under both, since some set of witnesses defeats every accusation outright.

## Rules that must always hold
1. The judge accepts a statement when, and only when, every challenge to it that was heard has been defeated. Only an accepted statement defeats another.
2. A circle of statements that nothing outside it settles proves nothing.
3. The pig is convicted when, and only when, an accusation is accepted.
4. A witness whom I summon says everything they know, and a villager whom I don't summon says nothing.
5. The order of testimony never changes the verdict.
6. Every case can be won, with witnesses whom I can reach and summon in time.
7. I get three days and three witnesses, and no more.
