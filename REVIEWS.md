# Reviews

## 2027-01-07, of ed131af
Three small bugs, each seen on the built server. I found no lost data, panic, leak of orders or
wrong overall time.

### Bugs, worst first
**1. An attack that gains under two seconds can get clear, and its marker is left behind.**
- Input: one stage of 2 km at -3%. Red is an all-rounder (11), and Blue is a climber (21). Green is
  a sprinter (31) and four rouleurs. 11 attacks at km 0, 21 attacks at km 1, and 31 marks 21 from
  km 0.
- Right answer: 21 gains under 1.7 s on their group, so the group follows, and 31 sprints for the
  win. NOTES.md says "An attack that would gain two seconds or less is simply followed", and that
  a group in which nobody works still closes a gap to its own attackers.
- The program: "Blue1 (Blue) attacks." and "Blue1 (Blue) makes it across to the front of the race."
  11 wins a sprint of 2 from 21 in 118 s. Green's five take 120 s, with full tanks. So the attack is
  too feeble to draw its marker, and gets away all the same. Without 11's order, the same attack
  "can't get clear", and 31 wins.
- It also happens at 80 km/h, where NOTES.md says that an attack fails. Make the road 4 km at -4%
  and then 5 km at -10%, with 11 a rouleur, 21 attacking at km 4 and no mark. 21 gets across, and is
  second in 443 s, with Green at 445 s. With no order, 21 is last.
- It's rare: a model of the road met it in about 1 of 2,300 small random races.

**2. An attacker who is caught, and can't stay with the catchers, goes on attacking.**
- Input: 80 km flat, 6 km at 10% and 5 km flat. Red is a sprinter (11), who attacks at km 0. Blue is
  six climbers, who all chase from km 80.
- Right answer: 11 follows from km 83, and finishes in 9421 s with 152 left and a tiredness of 424,
  as they do if they're told to follow there. README.md says that an attacker "Goes back to following
  if caught by a group with no attackers", and counts as caught those "who can't pay for their pace".
- The program: "Red1 (Red) is passed by the bunch." at km 83. 11 keeps attacking behind it, and
  finishes in 9263 s with 0 left and a tiredness of 500. If that's wanted, README.md has to say so.

**3. Turkish names that differ only in case aren't the same name.**
- Input: enter the team "Kırmızı", and then a team "KIRMIZI" whose riders are "Işık" and "IŞIK".
- Right answer: the second is refused, with 400 for its riders, or 409 `name_taken` if they're
  renamed. README.md says that names are the same "if they differ only in case".
- The program: both get 201. So do the teams "İpek" and "ipek".

### For the owner to decide
- **Should the draw decide who works?** NOTES.md and README.md speak of it only for equal sprinters
  and the order of names. But if over six equal riders offer to work, it also picks who rests. Red's
  six rouleurs and Blue's one all work from km 0, over 150 km flat and 8 km at 8%. One of them wins by
  3:14 with 230 left, and the rest finish empty. In four identical races that was 11, 11, 13 and 13.
- **Should an earlier organizer's account keep its powers?** After a restart with a new
  `ORGANIZER_NAME`, the old account's token still removed a team and canceled a race. Nothing can
  delete that account or change its password, so a leaked password can't be shut out.
- **Should one person be able to fill a race?** From the server's own machine, 50 new accounts took
  every place in under a second, and the next customer got 409 `full`.
- **Should a removed team be able to come straight back?** README.md's answer to look-alike names is
  that the organizer removes the team. "Rеd", with a Cyrillic е, was removed and at once entered again.
- **Should a manager be told when a rival's bib changes hands?** A mark on Blue's 21 went with Green's
  21, after Blue withdrew and Green entered. While nobody wore it, sending the saved orders back
  unchanged got 400. README.md warns of the first.

### What I tried
- 150 random weeks, on a copy whose day lasts a second, with five kills and restarts. In 1,047 stages,
  every time and energy matched a port of the road to Python. The other three were left out, as the
  draw could pick who worked. All the standings added up, with their ties, and the list paged in order.
- 187,000 small races on that port, looking for attacks that end, or are followed, against the rules.
- 300 riders over 300 km, with names of 60 four-byte letters, and eight kinds of road and orders. Each
  stage took under 0.3 s. A full race with orders for all seven stages was canceled.
- Odd stage numbers, ids, dates, orders and names; an empty race and a lone rider; a repeat key sent
  by a stranger; ten entries at once; orders changed right up to the start; a stage missed while the
  server was down; and a deleted account's name taken by a newcomer.
