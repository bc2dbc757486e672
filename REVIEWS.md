# Reviews

## 2027-01-08, at 63d3a8d

I tried these, and found nothing wrong:

- On the rules alone: 300 coasts; the reeve for 250 years on three, turning to every leaf; 24 random games of dikes, digging, storms and names, each compared with a copy that was taken up again after every order; one polder of 15,441 acres; and a grid of 216 polders.
- On the page: keys and a held Escape while a question is open, names with markup, emoji, "ß" and Greek capitals, and 250 random steps.

Clay, tides, enclosure and drainage held throughout. I didn't try a phone or a real GPU, or time the page.

### Bugs

Each was seen on the page, in Chromium, on the first coast with the reeve off. Places are (column, row), from the northwest corner.

**1. Digging drowns a polder with no warning, if a new dike is waiting outside it.**

- Input: in 1600, draw a sea wall through (62.5, 91.5), (66.5, 70.5), (130.5, 70.5), (134.5, 92.5), and wait five seconds. It stops 1,259 loads short. To get clay for it, dig from (100.5, 76.5) to (103.5, 76.5), on Samphire's old dike.
- Right answer: the estimate says "Returns 30 loads, and gives 352 acres to the sea", as it does for that stroke when no stakes are waiting. Or else Samphire stays dry. The estimate is there to say what a stroke will do before the player lets go.
- What it did: the estimate said just "Returns 30 loads". A second later the news was "Samphire Polder lies open to the sea", and 697 acres had become 345. Samphire was still drowned in 1612, so it missed every harvest in between.

**2. Joining two polders inside a drowned one loses both their names, and is announced as land won.**

- Input: build nothing until 1613, when Samphire is drowned. Draw a summer dike from (97.5, 87.5) to (97.5, 76.5), which wins St Anna Polder, of 115 acres, and rename it "Sara's Fen". Draw another through (104.5, 85.5), (104.5, 77.5), (103.5, 76.5), which wins Curlew Polder, of 52. Then dig from (97.5, 81.5) to (97.5, 83.5), between the two.
- Right answer: Sara's Fen, dated 1613, has 172 acres, and there's no news. README.md and the last ticket say that a name stays with its polder through joining, and elsewhere the larger of two keeps its name. Nothing was won from the sea.
- What it did: the news was "Samphire Polder is won from the sea: 169 acres." The register has Samphire Polder, dated 1591, and Sara's Fen is gone. The half of Samphire that still lies open is no longer marked as drowned.

**3. A dike along the edge of the map is never breached.**

- Input: in 1600, draw a summer dike from (0.5, 86) to (0.5, 72.5), and a sea wall through (0.5, 72.5), (12.5, 72.5), (12.5, 88). That wins St Anna Polder, of 101 acres, whose summer dike is one cell thick. Build nothing more.
- Right answer: the storm of 2.9 m in 1612 tears the summer dike, as it does Samphire's. README.md says that the sea lies beyond every edge, and that a tide 0.7 m over a sea dike breaches it.
- What it did: that storm came over the dike and flooded St Anna, but tore nothing. Played on without the page, St Anna was still standing in 1660, after tides of up to 4.5 m.

**4. A drowned polder's name is lettered over dry land, and over another name.**

- Input: that of bug 2, stopping before the digging.
- Right answer: both names can be read, and "drowned" is on the half of Samphire that lies open, which has room for it.
- What it did: the red "Samphire Polder" is printed through "Sara's Fen", so that neither can be read in full. It and "drowned" lie on the two polders that have just been won.

**5. A name in Hebrew scrambles the caption.**

- Input: rename Samphire "פולדר הים", and point at it.
- Right answer: the name, and then "352 acres", as with any other name.
- What it did: from left to right, the caption shows "352", a colon, the name, and then "acres, 29 loads a year". The figure is parted from its unit.

### For the owner to decide

README.md allows each of these, or is silent, but they could hurt a player.

- **An old tab wipes out a newer game.** Leave a tab at 1601, and play on to 1606 in a second. Close the second, so that the first comes to the front, and then close that too. The page next opens at 1601, and the later years and their leaves are gone. Nothing was done in the old tab, and nothing warned of it.
- **A kept game that can't be read is soon overwritten.** The page says that it couldn't be read, but one reload later the first coast has taken its place in storage. There's no way to save it first, in case a later version could read it.
- **A standing dike can't be doubled by drawing beside it.** "How to play" says that a dike two cells thick is never torn. With a summer dike from (80.5, 50.5) to (100.5, 50.5), the same stroke at row 51.5, 52 or 52.2 shows no estimate and has nothing to build. At 52.5 it leaves a strip between two thin dikes. A ring with a second one drawn at that distance was still breached.
- **Two names can look the same, and one can be invisible.** These pairs were accepted side by side: "Sara's Fen" with a straight and with a curly apostrophe, which a phone may type; "Home" with and without a zero-width space; and the Turkish "Işık" and "IŞIK", which differ only in their capitals. A name that's just a zero-width space or a soft hyphen is accepted too.
