# Reviews

Nothing below is still open. Bugs 2 and 4 are fixed, and so are the questions on the draw, an earlier
organizer and "dropped from the bunch". The owner settled the rest as the program has them, and
README.md and NOTES.md say so.

## 2027-01-07, of ed131af
Three small bugs, each seen on the built server. I found no lost data, panic, leak of orders or
wrong overall time.

### Bugs, worst first
**1. An attack that gains under two seconds can get clear, and its marker is left behind.**
- Input: one stage of 2 km at -3%. Red is an all-rounder (11), and Blue is a climber (21). Green is
  a sprinter (31) and four rouleurs. 11 attacks at km 0, 21 attacks at km 1, and 31 marks 21 from
  km 0.
- Right answer: 21 gains under 1.7 s on their group, so the group follows, and 31 sprints for the
  win. NOTES.md says "An attack that would gain two seconds or less is simply followed", and that
  a group in which nobody works still closes a gap to its own attackers.
- The program: "Blue1 (Blue) attacks." and "Blue1 (Blue) makes it across to the front of the race."
  11 wins a sprint of 2 from 21 in 118 s. Green's five take 120 s, with full tanks. So the attack is
  too feeble to draw its marker, and gets away all the same. Without 11's order, the same attack
  "can't get clear", and 31 wins.
- It also happens at 80 km/h, where NOTES.md says that an attack fails. Make the road 4 km at -4%
  and then 5 km at -10%, with 11 a rouleur, 21 attacking at km 4 and no mark. 21 gets across, and is
  second in 443 s, with Green at 445 s. With no order, 21 is last.
- It's rare: a model of the road met it in about 1 of 2,300 small random races.

**2. An attacker who is caught, and can't stay with the catchers, goes on attacking.**
- Input: 80 km flat, 6 km at 10% and 5 km flat. Red is a sprinter (11), who attacks at km 0. Blue is
  six climbers, who all chase from km 80.
- Right answer: 11 follows from km 83, and finishes in 9421 s with 152 left and a tiredness of 424,
  as they do if they're told to follow there. README.md says that an attacker "Goes back to following
  if caught by a group with no attackers", and counts as caught those "who can't pay for their pace".
- The program: "Red1 (Red) is passed by the bunch." at km 83. 11 keeps attacking behind it, and
  finishes in 9263 s with 0 left and a tiredness of 500. If that's wanted, README.md has to say so.

**3. Turkish names that differ only in case aren't the same name.**
- Input: enter the team "Kırmızı", and then a team "KIRMIZI" whose riders are "Işık" and "IŞIK".
- Right answer: the second is refused, with 400 for its riders, or 409 `name_taken` if they're
  renamed. README.md says that names are the same "if they differ only in case".
- The program: both get 201. So do the teams "İpek" and "ipek".

### For the owner to decide
- **Should the draw decide who works?** NOTES.md and README.md speak of it only for equal sprinters
  and the order of names. But if over six equal riders offer to work, it also picks who rests. Red's
  six rouleurs and Blue's one all work from km 0, over 150 km flat and 8 km at 8%. One of them wins by
  3:14 with 230 left, and the rest finish empty. In four identical races that was 11, 11, 13 and 13.
- **Should an earlier organizer's account keep its powers?** After a restart with a new
  `ORGANIZER_NAME`, the old account's token still removed a team and canceled a race. Nothing can
  delete that account or change its password, so a leaked password can't be shut out.
- **Should one person be able to fill a race?** From the server's own machine, 50 new accounts took
  every place in under a second, and the next customer got 409 `full`.
- **Should a removed team be able to come straight back?** README.md's answer to look-alike names is
  that the organizer removes the team. "Rеd", with a Cyrillic е, was removed and at once entered again.
- **Should a manager be told when a rival's bib changes hands?** A mark on Blue's 21 went with Green's
  21, after Blue withdrew and Green entered. While nobody wore it, sending the saved orders back
  unchanged got 400. README.md warns of the first.

### What I tried
- 150 random weeks, on a copy whose day lasts a second, with five kills and restarts. In 1,047 stages,
  every time and energy matched a port of the road to Python. The other three were left out, as the
  draw could pick who worked. All the standings added up, with their ties, and the list paged in order.
- 187,000 small races on that port, looking for attacks that end, or are followed, against the rules.
- 300 riders over 300 km, with names of 60 four-byte letters, and eight kinds of road and orders. Each
  stage took under 0.3 s. A full race with orders for all seven stages was canceled.
- Odd stage numbers, ids, dates, orders and names; an empty race and a lone rider; a repeat key sent
  by a stranger; ten entries at once; orders changed right up to the start; a stage missed while the
  server was down; and a deleted account's name taken by a newcomer.

## 2027-01-07, a second review, of 79cb222
Two more small bugs, each seen on the built server. The code hasn't changed since the review above,
so its bugs and questions are still open.

### Bugs, worst first
**4. A marker goes with an unmarked rider's attack, though their own rival never leaves the group.**
- Input: one stage of 160 flat km. Red is a rouleur (11), who works from km 0, and attacks at km 150
  with an empty tank. Blue is an all-rounder (21), who marks 11 from km 0, and a rouleur (22), who
  shelters 21 from km 0. Green is a rouleur (31), whom nobody marks, and who also attacks at km 150.
- Right answer: 21 stays with 22, and 31 wins alone, as happens if 11 doesn't attack. NOTES.md's rule 9
  says "A marker joins an attack only when a rider whom they mark leaves the same group in it", and
  README.md says that "a feeble attack can't draw a leader from their helper". Without 31's attack, 21
  does stay.
- The program: "Green1 (Green) attacks.", "Red1 (Red) tries to attack, but can't get clear." and
  "Blue1 (Blue) goes with the attack." 21 beats 31 in a sprint, in 13197 s, while 11 and 22 finish
  together in 13325 s. So the winner changes.
- README.md's two conditions for a marker to go do both hold here, as they count all the attackers
  together. If that's wanted, rule 9 and README.md have to say that a rival's try is enough.

**5. The team of a member who has deleted their account can still start, and ride their orders.**
- Input: one stage of 20 flat km. Bob enters a sprinter, who attacks at km 15, and Ann enters a rouleur.
  Bob sends `DELETE /me` 3 ms before the start, and has his 204 before the start.
- Right answer: Ann's rider wins unopposed. NOTES.md says "When a member deletes their account, their
  orders go, and so do their teams in races that haven't started."
- The program: Bob's rider attacks, and wins alone by 1:18, in 10 tries of 10. At 6 and 10 ms, his team
  always started, with or without its orders. At 20 ms it never did.
- It also happens if the server is stopped or killed straight after the 204, and is down until the
  start. Bob's team then rides without orders, and wins the sprint, in 16 tries of 16. With 20 ms
  between the 204 and the kill, it didn't happen. So it's very rare.

### For the owner to decide
- **Should a climber who only follows set the pace?** SPEC.md says that pace depends on who agrees to
  work, and README.md that a group with no workers "rolls along at an easy pace". But it's easy only for
  its best riders. Over 25 km at 10%, with no orders at all, one climber wins by 6:52 with 1000 left,
  and six rouleurs finish with 28. Without the climber, they keep 1000. No order lets them sit up and
  save it for tomorrow. A helper does the same to their own leader: over 20 km at 10%, a climber who
  shelters a rouleur, with nobody else in the race, drops them at km 19 and leaves them with 16.
- **Should a stronger attacker shake off someone else's marker?** Over 16 km at 10%, Red is a rouleur
  (11), Blue is three rouleurs, and Green and Gold are a climber each. 11 attacks at km 15, and 21, who
  marks 11, goes too and wins. If Green's climber attacks there as well, 11 takes the same 4491 s, but
  21 "can't go with the attack", and finishes 35 s behind 11. That's what the rule says.
- **Should an attack cost more than README.md's "Up to 42" a minute?** On 1 km at 10%, a rouleur's attack
  costs 160, or 42 a minute. If a climber attacks too, it costs 257, or 82 a minute, as the rouleur
  follows them. A trial can't show this, and README.md calls following an attack "a free ride".
- **Should the bunch be "dropped from the bunch"?** In the 25 km race above, km 18 says that all six
  rouleurs "are dropped from the bunch", which leaves one rider in it. Km 20 then says that this rider
  "leads the bunch by 2:34". About 1 in 90 random races had such a line.

### What I tried
- The commentary, which the last review's model left out. I checked 22,468 random races for lines that
  don't fit the groups on the road, on a copy with a time check at every kilometer. None panicked.
- 3,000 trials against the evening's race, with one team giving orders. All had the same times, energy
  and gaps. README.md's example runs as written.
- Data saved by 4011ddb, from before marking. Its results, orders and sessions were kept, and a stage
  that was waiting was ridden the same way.
- Each data file removed, emptied, cut short or changed by a bit, after a stop and after a kill. The
  server had everything or refused to start, except that a last write that was cut short after a kill
  was set aside, which it logged. Also a linked data folder, one replaced while in use, and a second
  server on the same data.
- 36 more stages of 300 riders over 300 km, with up to 250 helpers or markers, 99 groups and 1.3 MB of
  commentary. Each took under 0.4 s. With one manager asking for 100 trials at once, others' orders
  took 10 ms, and the result came 0.5 s after the start.
- A customer's name as `ORGANIZER_NAME`, which gives them no powers, and malformed or extreme orders.
