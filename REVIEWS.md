# Reviews

## 2027-01-08, at 2fad92e

Five bugs were found. None is in the new wishes with `or`.

### What was tried
- Fifty odd wish lines by hand, with guests called `Or`, `Ben Or` and `Lisa See`, a table called
  `Truth or Dare`, and repeated, unknown, ambiguous and seven choices. All were read as NOTES.md says.
- About 29,000 small weddings against a separate model of the verdicts, of rules 3 and 4, and of
  whether a swap or group move was missed. It never disagreed.
- About 23,000 cramped halls, where choices of the suggestions were retyped as README.md says, and
  checked again. That found bug 3.
- Weddings of 120 to 200 guests, at round tables and at long ones of up to 120, with nearly every
  wish unmet and up to six choices. Each took about 0.1 s or less.
- Tables shaped as a T, an E, an oval and a diamond, drawn chairs, two rooms, a sketch quoted in an
  email, empty files, bad UTF-8, a full disk, and the program's own output as a sketch.

### Bugs, worst first

**1. Guests whose names are lined up on the left aren't back to back if one name is much longer, so
a wish to be apart is wrongly met.**

```
+------------------------------+
|              1               |
+------------------------------+
  Jo                   Al
  Great Aunt Margaret  Bob
+------------------------------+
|              2               |
+------------------------------+
```

- Wish: `Jo apart from Great Aunt Margaret`.
- Right: `NOT MET`, back to back. They face apart, one name is right under the other, and neither
  has a closer match. NOTES.md says that names within 5 columns are near enough to be back to back,
  "however long they are". With `Margaret` in the same place, they are.
- Seen: `met`, and exit code 0. `seats` has nobody behind either of them. It's the same for `Jo` and
  `Aunt Margaret Smith` with a blank line between them.

**2. A name that begins with an aside is seated as two guests, with no warning.**

```
   Ann   "Big" Jim   (Aunt) Jo   'Iolani
 +---------------------------------------+
 |                   1                   |
 +---------------------------------------+
```

- Right: four guests, with their names as typed, or else a report. That's rule 1, and NOTES.md says
  that any apostrophe, and an aside in brackets or quotes, is part of a name. `Jim "Big"` and
  `Jo (Aunt)` are one guest each.
- Seen: `cards` lists six guests, `Ann`, `Big`, `Jim`, `Aunt`, `Jo` and `Iolani`, and exits with 0.
  The last has lost her apostrophe. `“Doc” Lee` is split too. For `Ann beside Jim`, `check` says
  `NOT MET`, and suggests `Swap Jim (Table 1) and Big (Table 1)`.

**3. The `redraw` line can be missing or needless for a name at a circle's upper right.**

```
                   Grace
      Jo .-----. Bob
       /         \
      |     1     |
       \         /
      Di '-----'  Hugo
           Flo
```

- Wishes: `Hugo opposite Di` and `Grace, Jo, Di and Flo stay`.
- Right: by rule 3, a swap either says to redraw, or shows what it promised once it's retyped.
- Seen: `Swap Hugo (Table 1) and Bob (Table 1)` grants the wish, with no `redraw` line. Retype it as
  README.md says, with each name starting where the other did, and the wish is still `NOT MET`.
  With `Ann` for `Grace`, the same swap makes Ann ambiguous. Two group moves in the generated halls
  also hid a name this way.

```
               Ann
         Jo  .-----. Bob
           /         \
          |     1     |
           \         /
  Nathaniel  '-----'  Cy
               Flo
```

- Wishes: `Nathaniel beside Ann` and `Ann, Jo, Flo, Cy stay`.
- Right: no `redraw` line. There's nothing to the right of Bob, and the retyped sketch meets the wish.
- Seen: the swap of Nathaniel and Bob says that the names won't fit.

**4. A door isn't found if punctuation touches the word, so the cards start at the wrong table.**

```
   Ann          Bob
 +-----+      +-----+
 |  1  |      |  2  |
 +-----+      +-----+

              [Entrance/Exit]
```

- Right: `cards` starts at Table 2, as it does with `[Entrance]`. NOTES.md says that a door is a
  landmark with "entrance", "door" or "doors" in its name.
- Seen: it starts at Table 1, with no warning. So it does with `[Main door, north]` and
  `[Entrance: main]`.

**5. Neighbors around the inside corner of a U can count as back to back, in place of the two who
are.**

```
    +------------------------------+
    |           Friends            |
    |   +----------------------+   |
    |   |     Ed       Jo      |   |
    |   |                      |   |
    |   | Lars            Noor |   |
    |   |                      |   |
    +---+                      +---+
```

- Wish: `Lars back to back with Noor`.
- Right: `met`. NOTES.md says that back to back means facing apart. Lars faces west and Noor east,
  on one line, while Ed faces north. It's met if Ed is typed one column to the right.
- Seen: `NOT MET`. `seats` says that Lars is `beside Ed; back to back with Ed`, and has nobody
  behind Noor.

### Known limits, for the owner to decide
README.md names each of these. They were tried, and give a wrong answer with no warning.
- A guest who's typed alone inside a table becomes its label, and gets no card. The exit code is 0.
- `Mary` over `Smith`, at a table's side, is two guests with two cards. The exit code is 0.
- A box of 16 columns by 5 lines with `╭` corners is round. With three guests over it and three
  under, those at its ends are opposite the far corner, and not the guest straight across.
