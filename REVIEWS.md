# Reviews

Still open: bugs 4 and 5 of the first review, and 3 to 6 of the second. The others are fixed, and the
side room is now one of README.md's limits.

## 2027-01-08, at 2fad92e

Five bugs were found. None is in the new wishes with `or`.

### What was tried
- Fifty odd wish lines by hand, with guests called `Or`, `Ben Or` and `Lisa See`, a table called
  `Truth or Dare`, and repeated, unknown, ambiguous and seven choices. All were read as NOTES.md says.
- About 29,000 small weddings against a separate model of the verdicts, of rules 3 and 4, and of
  whether a swap or group move was missed. It never disagreed.
- About 23,000 cramped halls, where choices of the suggestions were retyped as README.md says, and
  checked again. That found bug 3.
- Weddings of 120 to 200 guests, at round tables and at long ones of up to 120, with nearly every
  wish unmet and up to six choices. Each took about 0.1 s or less.
- Tables shaped as a T, an E, an oval and a diamond, drawn chairs, two rooms, a sketch quoted in an
  email, empty files, bad UTF-8, a full disk, and the program's own output as a sketch.

### Bugs, worst first

**1. Guests whose names are lined up on the left aren't back to back if one name is much longer, so
a wish to be apart is wrongly met.**

```
+------------------------------+
|              1               |
+------------------------------+
  Jo                   Al
  Great Aunt Margaret  Bob
+------------------------------+
|              2               |
+------------------------------+
```

- Wish: `Jo apart from Great Aunt Margaret`.
- Right: `NOT MET`, back to back. They face apart, one name is right under the other, and neither
  has a closer match. NOTES.md says that names within 5 columns are near enough to be back to back,
  "however long they are". With `Margaret` in the same place, they are.
- Seen: `met`, and exit code 0. `seats` has nobody behind either of them. It's the same for `Jo` and
  `Aunt Margaret Smith` with a blank line between them.

**2. A name that begins with an aside is seated as two guests, with no warning.**

```
   Ann   "Big" Jim   (Aunt) Jo   'Iolani
 +---------------------------------------+
 |                   1                   |
 +---------------------------------------+
```

- Right: four guests, with their names as typed, or else a report. That's rule 1, and NOTES.md says
  that any apostrophe, and an aside in brackets or quotes, is part of a name. `Jim "Big"` and
  `Jo (Aunt)` are one guest each.
- Seen: `cards` lists six guests, `Ann`, `Big`, `Jim`, `Aunt`, `Jo` and `Iolani`, and exits with 0.
  The last has lost her apostrophe. `“Doc” Lee` is split too. For `Ann beside Jim`, `check` says
  `NOT MET`, and suggests `Swap Jim (Table 1) and Big (Table 1)`.

**3. The `redraw` line can be missing or needless for a name at a circle's upper right.**

```
                   Grace
      Jo .-----. Bob
       /         \
      |     1     |
       \         /
      Di '-----'  Hugo
           Flo
```

- Wishes: `Hugo opposite Di` and `Grace, Jo, Di and Flo stay`.
- Right: by rule 3, a swap either says to redraw, or shows what it promised once it's retyped.
- Seen: `Swap Hugo (Table 1) and Bob (Table 1)` grants the wish, with no `redraw` line. Retype it as
  README.md says, with each name starting where the other did, and the wish is still `NOT MET`.
  With `Ann` for `Grace`, the same swap makes Ann ambiguous. Two group moves in the generated halls
  also hid a name this way.

```
               Ann
         Jo  .-----. Bob
           /         \
          |     1     |
           \         /
  Nathaniel  '-----'  Cy
               Flo
```

- Wishes: `Nathaniel beside Ann` and `Ann, Jo, Flo, Cy stay`.
- Right: no `redraw` line. There's nothing to the right of Bob, and the retyped sketch meets the wish.
- Seen: the swap of Nathaniel and Bob says that the names won't fit.

**4. A door isn't found if punctuation touches the word, so the cards start at the wrong table.**

```
   Ann          Bob
 +-----+      +-----+
 |  1  |      |  2  |
 +-----+      +-----+

              [Entrance/Exit]
```

- Right: `cards` starts at Table 2, as it does with `[Entrance]`. NOTES.md says that a door is a
  landmark with "entrance", "door" or "doors" in its name.
- Seen: it starts at Table 1, with no warning. So it does with `[Main door, north]` and
  `[Entrance: main]`.

**5. Neighbors around the inside corner of a U can count as back to back, in place of the two who
are.**

```
    +------------------------------+
    |           Friends            |
    |   +----------------------+   |
    |   |     Ed       Jo      |   |
    |   |                      |   |
    |   | Lars            Noor |   |
    |   |                      |   |
    +---+                      +---+
```

- Wish: `Lars back to back with Noor`.
- Right: `met`. NOTES.md says that back to back means facing apart. Lars faces west and Noor east,
  on one line, while Ed faces north. It's met if Ed is typed one column to the right.
- Seen: `NOT MET`. `seats` says that Lars is `beside Ed; back to back with Ed`, and has nobody
  behind Noor.

### Known limits, for the owner to decide
README.md names each of these. They were tried, and give a wrong answer with no warning.
- A guest who's typed alone inside a table becomes its label, and gets no card. The exit code is 0.
- `Mary` over `Smith`, at a table's side, is two guests with two cards. The exit code is 0.
- A box of 16 columns by 5 lines with `╭` corners is round. With three guests over it and three
  under, those at its ends are opposite the far corner, and not the guest straight across.

## 2027-01-08, second review, at 0733ae9

Six more bugs were found. The code hasn't changed since the review above, so its five still stand.

### What was tried
- Ornaments beside, over and under a label, in circles and boxes, each compared with the plain table.
- Asides that open with a mark, dashed, starred, thick and hatched outlines, circles that touch, a
  table inside a U, side rooms, views of a door, and names lined up on the left of an aisle.
- 4,000 generated halls of circles, long tables and Us. A wall around the hall never changed an
  answer. Of those with no held place, 52 read differently in a mirror, though nobody changed
  tables. The eight that were looked at seemed to be borderline pairs, where half a column decides.
- In 3,984 of them, whether the first swap grants the most wishes and then stays at one table. Five
  didn't, and each time the better swap couldn't be retyped. The later tie-breaks weren't checked.
- Weddings of 200 to 500 guests with up to 1,150 wishes, many of them `apart from`, `not`, `sees`,
  `opposite` or `back to back with`. The slowest took 0.4 s.

### Bugs, worst first

**1. An underline or other ornament by its label changes a table's shape, and so who is opposite.**

```
          Ann
       .-------.
 Flo  /         \  Bob
     |   Roses   |
  Ed  \  -----  /  Cy
       '-------'
          Di
```

- Wishes: `Flo opposite Cy` and `Ann and Di stay`.
- Right: a round table, and `met`, as it is without the dashes. NOTES.md says that stars, dashes and
  emoji around a label are no part of the table's outline, and rule 7 pairs Flo with Cy.
- Seen: `Roses (U-shaped, 6 guests)`, with Flo opposite Bob, and no warning. The wish is `NOT MET`,
  and `check` suggests swapping Flo and Ed, which would break it at the real table.
- `*****`, `=====` or `🌹🌹🌹` over or under the label does the same. A box is then called U-shaped
  too. A circle of three lines is read as long if `(**Roses**)` or `(🌹Roses🌹)` fills its middle one.

**2. A name is seated as two or three guests if its aside opens with a mark, or its space is wide.**

```
   Ann   Robert ("Bob") Smith
 +----------------------------+
 |             1              |
 +----------------------------+
```

- Right: two guests, or else a report. That's rule 1, and NOTES.md says that an aside in brackets or
  quotes is part of a name. `Robert (Bob) Smith` and `Robert "Bob" Smith` are one guest each.
- Seen: `cards` lists `Ann`, `Robert`, `Bob` and `Smith`, and exits with 0.
- `Jo (🌱 vegan)`, `Jo (*vegan)` and `Jo ( vegan )` each give a card to `vegan`, and
  `Jan „Bo” Nowak` is three guests. Unlike the first review's bug 2, none begins with its aside.
- `山田　太郎`, with the one wide space (U+3000) that a Japanese keyboard types, is two guests.
  README.md says that it takes two spaces to part names.

**3. A door can be hidden by the wall that it's in.**

```
+-----------------------------------------+
|       +-----+                           |
|   Ann |  1  |                           |
|       +-----+                           |
|                                         |
+---------------------------------[Door]--+
```

- Wish: `Ann sees the door`.
- Right: `met`. She faces east, the door is about 12 degrees from straight ahead, and there's only
  floor between them. It's met if `[Entrance]` is typed there in its place.
- Seen: `NOT MET`, and no swap helps.

**4. A name that's reported as behind another holds no place, so its neighbors are beside each other.**

```
+---+              +---+
| 1 | Al  Dorothea | 2 |
|   | Bo  Ed       |   |
|   | Cy  Fiona    |   |
+---+              +---+
```

- Wish: `Dorothea beside Fiona`.
- Right: `NOT MET`. Ed is between them, with nothing between him and Table 2. NOTES.md says that an
  ambiguous name holds a place at each table where it may belong, and parts the guests on its sides.
- Seen: `met`, and `seats` has no `(Ed?)` at either table. Ed is reported, so the exit code is 1.

**5. At a small table, the two ends of one row of guests are beside each other.**

```
Ann +---+
Bob | 1 |
Cy  |   |
Di  +---+
```

- Wish: `Ann beside Di`.
- Right: `NOT MET`. All four are in a line, facing east, with Bob and Cy between those two. The way
  around the three bare sides is within NOTES.md's 20 columns, but nobody would call them neighbors.
- Seen: `met`, and exit code 0. With only three guests at a table of three lines,
  `Ann not beside Cy` is `NOT MET`.

**6. A wish that begins with a name that reads as two people stops the whole check.**

```
  Pip   Tom Lee, Jr.
+--------------------+
|         1          |
+--------------------+
```

- Wish: `Tom Lee, Jr. with Pip`.
- Right: `UNCLEAR`, as `Pip with Tom Lee, Jr.` is. The name is reported as ambiguous, and NOTES.md
  says that a wish that names an ambiguous guest is unclear.
- Seen: `the sketch has no guest called "Tom Lee"`, exit code 2, and no verdict on any wish. It's
  the same for `Mum & Dad with Pip`, where the sketch has `Mum & Dad`.

### For the owner to decide
A side room that holds only a bracketed name is a landmark, so guests see through its walls, with no
warning. README.md names this limit only for a table whose side is the wall. Here
`Ann sees the band` is `met`, and it's `NOT MET` if the kitchen's outer wall is left off. A dance
floor against the wall would be drawn in just the same way.

```
+------------------------+
|        [Band]          |
|      +-----------------+
|      |    [Kitchen]    |
|      +-----------------+
|                        |
|        +-----+         |
|        |  1  |         |
|        +-----+         |
|          Ann           |
+------------------------+
```
