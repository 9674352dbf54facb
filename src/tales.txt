the cabbages
- the pig was seen eating the cabbages | At dawn on Monday I saw that pig going down the abbot's cabbages like a reader down a page.
  - $ is nearly blind | $ cannot tell a pig from a pew, and once spent an hour arguing with a haystack.
    - the accuser has new spectacles | $ is behind the times. There are spectacles now, from Florence, for that very complaint.
      - the spectacles have no glass in them | The pedlar sold those spectacles without any glass. I have put my finger through them.
        - the spectacles were glazed at Easter | $ had that finger through them in Lent. They were glazed at Easter.
  - the pig slept in the porch on Monday | At dawn on Monday she was asleep in the church porch. I stepped over her. It took two steps.
    ! the porch was empty on Monday | I swept that porch at dawn on Monday, and whatever $ says, there was no pig in it.
      - $ has never been up at dawn | $ has not seen a dawn since the old king died. I heard the snoring until noon.
  - Monday was too foggy to see a pig | Monday's fog was so thick that I milked the wrong cow. $ can't have seen a thing.
    - the garden stood above the fog | $ lives in a hollow. The garden is on the hill, and the fog never reached it.
      - the fog hid the abbey itself | Never reached it? Two pilgrims walked straight past the abbey on Monday, looking for it.

the leeks
- the pig's tracks were in the leek bed | Forty leeks went on Tuesday, and the bed was covered in cloven prints. They are hers.
  - a goat made the tracks | Those prints are a goat's. The reeve's billy was loose on Tuesday, and looked pleased.
    - the goat was already a pie | $ is mistaken. The reeve's goat has been a pie since Sunday week.
      - the pie was mostly badger | I had some of that pie. It was badger. The reeve only calls it goat in front of $.
  - the tracks are too small for the pig | I laid a straw across those prints and then across her trotter. She is two sizes larger.
    - $ cannot measure | $ once measured a door for me. We use it as a tray.
      - the mason checked the measurement | The cathedral mason went over those prints with calipers, and made it three sizes.
  - the pig cannot abide leeks | She won't touch a leek. Give her pottage and she leaves them in a ring around the edge.
    ! the pig dotes on leeks | Won't touch them, says $! She had one out of my hand at the fair, and part of my sleeve.
      - the leek at the fair was a parsnip | I sold $ that leek at the fair, and I must confess before God that it was a parsnip.

the pears
- the pig shook down the abbot's pears | On Wednesday night, by moonlight, I watched her butt the abbot's pear tree and eat what fell.
  - there was no moon on Wednesday | By moonlight, says $? There was no moon on Wednesday. It is in the almanac.
    - $ has the wrong year's almanac | $ got that almanac cheap because it is for the year before last.
      - the night was black enough to lose a cart | Almanac or none, it was so black on Wednesday that the carter drove into the millpond.
        - the carter does that by daylight too | $ should know that the carter drives into the millpond in all lights.
  - the novices stole the pears | The novices had those pears. Six of them were in the infirmary next day, all groaning.
    - the novices were ill from bad eels | It was eels that laid the novices low, not pears, as $ would know from standing nearer.
      - no eels went to the abbey that week | The abbey has had no eels since it stopped paying for them. $ can check the tally.
  - that tree has never borne fruit | That tree has never borne a pear. The abbot buys them in town and says nothing.
    ! the tree was heavy with pears | It was bent double with pears. $ is only jealous.
      - the pears were wooden, and tied on | What $ saw were wooden pears. I tied them on myself, for the bishop's visit.

the garlic
- the pig's breath reeked of garlic | The garlic vanished on Thursday, and when she was arrested her breath put out a candle.
  - the pig was given garlic for a cough | Of course she smelled of garlic. The wise woman had been dosing her with it for a cough.
    - the wise woman was away on pilgrimage | $ forgets that the wise woman has been on pilgrimage since Whitsun.
      - the pilgrim never got past the alehouse | She set out, certainly. She got as far as the alehouse, and has been consulting there.
  - $ has no sense of smell | $ can smell nothing at all, and picnics behind the tannery for the quiet.
    - a relic restored the accuser's nose | $ has not heard of the miracle. That nose was healed by the toe of Saint Osyth.
      - the relic is a dried bean | I am sorry to grieve $, but the toe of Saint Osyth has begun to sprout.
  - the smell came from the constable | That was the constable who arrested her. He eats it raw, against the plague and company.
    ! the constable never touches garlic | The constable never touches it. He is courting, and $ knows that perfectly well.
      - the constable has been jilted | $ is a week behind. She turned him down, and he has gone back to it with a will.

the hedge
- the pig broke through the garden hedge | On Friday a hole appeared in the garden hedge, and it is exactly the shape of that pig.
  - the abbot made the hole himself | The abbot made that hole, coming home late by the back way. There is a likeness of outline.
    - the abbot was in bed with gout | $ slanders a sick man. The abbot was in bed all Friday with the gout.
      - the thing in the bed was a bolster | I took up his broth on Friday. It was a bolster in a nightcap, though a very patient one.
        - the abbot just looks like a bolster | That was the abbot. He heard what $ said, and was very hurt.
  - the pig is too fat for the hole | We tried her in that hole, for fairness. It took four of us and some butter to get her out.
    - the pig was thinner before she ate | She is too fat for it now, as $ says. She had not eaten a garden then.
      - the pig has weighed the same since May | She was weighed in May for the guessing prize, and again this week. Not an ounce in it.
  - the hole has been there for years | That hole is older than she is. I did my courting through it.
    ! the hedge was whole the day before | I walked that hedge the day before and it was whole. Nor has $ ever been courted.
      - $ walked the wrong hedge | I watched $ walk that hedge, very solemnly. It was the glebe hedge.

the beans
- bean flowers were found in the sty | On Saturday the abbot's bean rows were stripped, and I found the flowers in her straw.
  - the flowers were a garland from children | The children crowned her Queen of the Harvest with those flowers. She bore it very well.
    - the garland was of daisies | That crown was daisies. $ was at the back, behind a tall man.
      - there was a second coronation | She ate the daisies, so they crowned her again with what they had, which was beans.
  - $ put the flowers there | I saw $ go into that sty with a bulging sleeve, and come out with a flat one.
    ! the sleeve held only a loaf | There was nothing in that sleeve but a loaf. I looked, which is more than $ did.
      - $ was paid to say it was a loaf | $ has had a new hat ever since remembering that loaf, and cannot say where from.
        - the hat was left by an aunt | That hat was left in an aunt's will. Nobody would take it as a bribe.
  - slugs ate the beans | It was slugs. They have been at every bean in the parish, and they leave the poles, as here.
    - the slugs have been excommunicated | It cannot be slugs, whatever $ thinks. The bishop banished them in June.
      - the slugs have appealed to Rome | The slugs' advocate has appealed to Rome, and they may stay until the Pope replies.

the marrow
- the pig confessed to eating the marrow | On Sunday I asked if she had eaten the abbot's great marrow, and she distinctly said "oui".
  - the pig has no French | She was farrowed in this parish and has never been abroad. She has no French at all.
    - the pig's sire was a Norman boar | $ forgets that her sire came over from Normandy. They keep it up in the family.
      - the boar came from Norwich | Norwich. The boar came from Norwich. $ has had this explained before.
  - the confession was bought with an apple | $ was holding an apple at the time. For an apple she would confess to the Crusades.
    ! there was no apple | I was there, and there was no apple. $ has apples on the brain.
      - the core was found on the spot | I picked up the core from that very spot, and I have it here in a box.
  - the marrow has not been eaten | Nobody ate that marrow. It was entered at Stow fair under a false name, and came second.
    - the marrow at the fair was another | The one at Stow was quite a different marrow. It had a narrower, meaner look.
      - the marrow at the fair bore the abbey seal | I turned it over, as $ did not. It had the abbey's seal on its bottom.

the herbs
- the pig was found asleep in the herb bed | On market day I found her flat in the herb bed, full of sage, as if to save us the trouble.
  - it was the pig's sister | That was her sister Perpetua, from the next parish. They are very alike, but for the morals.
    - the sister has been bacon since winter | I am sorry to be the one to tell $, but Perpetua has been bacon since winter.
      - the sister escaped the butcher | The butcher only says so out of shame. She got out by the window and lives in the woods.
        - the pig in the woods is a hermit | What $ has seen rooting in the woods is a hermit.
  - the pig was at the market all day | She was at the market from first to last, sitting on my foot. I could not have left if I tried.
    ! the pig never came to the market | I took the tolls at that market, and no pig came through. $ had a numb foot.
      - $ slept at the toll gate | $ slept so soundly at that gate that a man brought in a bear for nothing.
  - the pig had claimed sanctuary there | She ran in from the butcher's dog, and ate nothing. It is holy ground, and she had sanctuary.
    - the butcher's dog is too old to chase | That dog is nineteen. $ has seen it carried to its dinner.
      - the butcher has a new dog | There is a new dog. I will show the court where it bit me, if the court is sure.
