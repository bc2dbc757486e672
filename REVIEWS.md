# Reviews

Bugs 1, 2, 6 and 7 have since been mended, and so have the old tab that wiped out a newer game and the names that don't show. Digging at stakes no longer warns of land that it won't open, but still promises their clay. The other points stand.

## 2027-01-08, at 63d3a8d

I tried these, and found nothing wrong:

- On the rules alone: 300 coasts; the reeve for 250 years on three, turning to every leaf; 24 random games of dikes, digging, storms and names, each compared with a copy that was taken up again after every order; one polder of 15,441 acres; and a grid of 216 polders.
- On the page: keys and a held Escape while a question is open, names with markup, emoji, "ß" and Greek capitals, and 250 random steps.

Clay, tides, enclosure and drainage held throughout. I didn't try a phone or a real GPU, or time the page.

### Bugs

Each was seen on the page, in Chromium, on the first coast with the reeve off. Places are (column, row), from the northwest corner.

**1. Digging drowns a polder with no warning, if a new dike is waiting outside it.**

- Input: in 1600, draw a sea wall through (62.5, 91.5), (66.5, 70.5), (130.5, 70.5), (134.5, 92.5), and wait five seconds. It stops 1,259 loads short. To get clay for it, dig from (100.5, 76.5) to (103.5, 76.5), on Samphire's old dike.
- Right answer: the estimate says "Returns 30 loads, and gives 352 acres to the sea", as it does for that stroke when no stakes are waiting. Or else Samphire stays dry. The estimate is there to say what a stroke will do before the player lets go.
- What it did: the estimate said just "Returns 30 loads". A second later the news was "Samphire Polder lies open to the sea", and 697 acres had become 345. Samphire was still drowned in 1612, so it missed every harvest in between.

**2. Joining two polders inside a drowned one loses both their names, and is announced as land won.**

- Input: build nothing until 1613, when Samphire is drowned. Draw a summer dike from (97.5, 87.5) to (97.5, 76.5), which wins St Anna Polder, of 115 acres, and rename it "Sara's Fen". Draw another through (104.5, 85.5), (104.5, 77.5), (103.5, 76.5), which wins Curlew Polder, of 52. Then dig from (97.5, 81.5) to (97.5, 83.5), between the two.
- Right answer: Sara's Fen, dated 1613, has 172 acres, and there's no news. README.md and the last ticket say that a name stays with its polder through joining, and elsewhere the larger of two keeps its name. Nothing was won from the sea.
- What it did: the news was "Samphire Polder is won from the sea: 169 acres." The register has Samphire Polder, dated 1591, and Sara's Fen is gone. The half of Samphire that still lies open is no longer marked as drowned.

**3. A dike along the edge of the map is never breached.**

- Input: in 1600, draw a summer dike from (0.5, 86) to (0.5, 72.5), and a sea wall through (0.5, 72.5), (12.5, 72.5), (12.5, 88). That wins St Anna Polder, of 101 acres, whose summer dike is one cell thick. Build nothing more.
- Right answer: the storm of 2.9 m in 1612 tears the summer dike, as it does Samphire's. README.md says that the sea lies beyond every edge, and that a tide 0.7 m over a sea dike breaches it.
- What it did: that storm came over the dike and flooded St Anna, but tore nothing. Played on without the page, St Anna was still standing in 1660, after tides of up to 4.5 m.

**4. A drowned polder's name is lettered over dry land, and over another name.**

- Input: that of bug 2, stopping before the digging.
- Right answer: both names can be read, and "drowned" is on the half of Samphire that lies open, which has room for it.
- What it did: the red "Samphire Polder" is printed through "Sara's Fen", so that neither can be read in full. It and "drowned" lie on the two polders that have just been won.

**5. A name in Hebrew scrambles the caption.**

- Input: rename Samphire "פולדר הים", and point at it.
- Right answer: the name, and then "352 acres", as with any other name.
- What it did: from left to right, the caption shows "352", a colon, the name, and then "acres, 29 loads a year". The figure is parted from its unit.

### For the owner to decide

README.md allows each of these, or is silent, but they could hurt a player.

- **An old tab wipes out a newer game.** Leave a tab at 1601, and play on to 1606 in a second. Close the second, so that the first comes to the front, and then close that too. The page next opens at 1601, and the later years and their leaves are gone. Nothing was done in the old tab, and nothing warned of it.
- **A kept game that can't be read is soon overwritten.** The page says that it couldn't be read, but one reload later the first coast has taken its place in storage. There's no way to save it first, in case a later version could read it.
- **A standing dike can't be doubled by drawing beside it.** "How to play" says that a dike two cells thick is never torn. With a summer dike from (80.5, 50.5) to (100.5, 50.5), the same stroke at row 51.5, 52 or 52.2 shows no estimate and has nothing to build. At 52.5 it leaves a strip between two thin dikes. A ring with a second one drawn at that distance was still breached.
- **Two names can look the same, and one can be invisible.** These pairs were accepted side by side: "Sara's Fen" with a straight and with a curly apostrophe, which a phone may type; "Home" with and without a zero-width space; and the Turkish "Işık" and "IŞIK", which differ only in their capitals. A name that's just a zero-width space or a soft hyphen is accepted too.

## 2027-01-08, at b9ea65e

This looks where the review above didn't: at strokes that meet other strokes, touch screens, the late game and speed. Its bugs are numbered on from those above, which I didn't try again.

I tried these, and found nothing wrong:

- On the page: the reeve for 150 years; saving a copy, going back to 1600 and opening the copy, twice over; the atlas's keys with the focus on its slider; and names with a byte-order mark, a NUL, half an emoji or 3,000 accents, each followed by a reload.
- On the rules alone: the reeve for 70 years on 20 more coasts, which ended with no polder drowned or in danger, and no two names overlapping. In 60 games of random strokes, a name was wrongly lost in three, each time as in bug 2.
- Speed, leaving out the GPU's time: a frame takes about 3 ms with 30 polders, and a stroke across the whole bay is priced in under 50 ms a move. Building inside a polder of 5,000 acres or more stutters, with frames of up to 0.2 s, or 0.5 s when hurried.

Touch screens were Chromium's emulation. I didn't try a real phone, a real GPU or another browser.

### Bugs

Each was seen on the page, in Chromium, on the first coast. The reeve is off unless it says otherwise.

**6. A closed loop of sea wall can leave its polder at 2.2 m, if it's drawn over a lower dike.**

- Input: in 1600, draw a summer dike through (80.5, 50.5), (100.5, 50.5), (100.5, 62.5), (80.5, 62.5), (80.5, 50.5), which wins St Anna Polder. Trace it with a sea wall, straying two cells outside it at one place, which is 13 pixels in a window of 1280 by 720: (80.5, 50.5), (86.5, 50.5), (88.5, 48.5), (92.5, 48.5), (94.5, 50.5), (100.5, 50.5), (100.5, 62.5), (80.5, 62.5), (80.5, 50.5). Let the work finish.
- Right answer: St Anna floods at 4.6 m. README.md says that a hand-drawn loop is watertight up to its own height. The same stroke on bare flats gives 4.6 m, and so does one that strays as far along most of that side.
- What it did: it took 1,408 loads, and built nothing where the hand strayed, so three cells stayed summer dike. St Anna still flooded at 2.2 m. It was salted, and then breached and drowned in 1612. When the stroke is drawn, the only sign is a short gap in the red dots.

**7. A taller dike that ends on waiting stakes leaves a hole in the earlier dike, for years.**

- Input: pause in 1600. Draw a summer dike through (112.5, 79.5), (112.5, 68.5), (130.5, 68.5), (134.5, 92.5). The estimate is "512 loads, and encloses 302 acres", with 1,500 in stock. Then draw a sea wall through (170.5, 89.5), (165.5, 66.5), (130.5, 68.5), which ends on its corner. Go on.
- Right answer: the first dike closes within seconds and wins its 302 acres, since it was ordered first and there's clay for it. It does so if the second is a summer dike, or stops five cells short.
- What it did: the gang skipped that corner, and spent the rest of the stock on the far end of the sea wall. The 302 acres lay open through five years, and first counted at the start of 1606. Pulling up the stakes instead leaves the hole for good, with nothing to say why the ring won no land.

**8. On a phone 360 pixels wide, the caption hides "Pull up the stakes".**

- Input: at 360 by 640, by touch, draw a summer dike through (125.5, 85.5), (126.5, 70.5), (165.5, 70.5), (166.5, 90.5). Once it's built, draw a sea wall through (126.5, 70.5), (126.5, 50.5), (165.5, 50.5), (165.5, 70.5), which runs out of clay.
- Right answer: the button can be read, as it can at 390 pixels, or with 697 acres won. A phone has no Escape, so it's the only way to call off all the work.
- What it did: with 1,546 acres won, the date takes two lines, and the caption covers all but the tips of the button's letters. The caption stays after the finger is lifted.

**9. On a phone, the warning about digging runs off the screen.**

- Input: go on from bug 8, at 360 or 390 pixels, and dig from (166, 80) to (166, 76) without letting go.
- Right answer: "Returns 33 loads, and gives 849 acres to the sea" can be read in full.
- What it did: it's cut off at "to the".

**10. Ships sail over dikes and fields.**

- Input: let the reeve build from 1600 to 1750. Draw a sea wall through (60.5, 4.5), (115.5, 4.5), (115.5, 19.5), (60.5, 19.5), (60.5, 4.5), which wins Bishop's Polder for 15,627 of the 80,379 loads in stock.
- Right answer: the ships keep to the water, and the polder's name is clear of other lettering.
- What it did: ships pass through the sea wall and across the dry fields, and "Bishop's Polder" is printed into "THE GREY SEA".

### For the owner to decide

- **A breach waits behind all earlier work.** Build nothing until 1613, and draw a sea wall through (10.5, 84), (10.5, 55.5), (60.5, 55.5), (60.5, 91). Then mend Samphire, for "15 loads, and encloses 351 acres". It stays drowned until 1620, though each harvest would pay for the mend five times over. To put it first, the player has to pull up every stake and draw the wall again.
- **Digging at stakes promises clay that never comes.** With the sea wall of bug 1 waiting, dig from (131.5, 76) to (133.5, 87), where nothing is built yet. The estimate says "Returns 348 loads, and gives 740 acres to the sea". The stock stays at 37 and no land is lost. Only the shortfall gets smaller.
- **Escape during a stroke can pull up every stake.** It usually drops just the stroke. But if the stroke has nothing to build so far, as when a summer dike is traced along Samphire's, all the waiting work goes instead, with no question.
- **The view is easily lost.** Resizing the window by one pixel zooms all the way out. And after a click on a tool or on "Go on", the arrows and + no longer move the chart, until it has the focus again.
