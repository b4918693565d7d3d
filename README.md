# Who Sits Beside Whom

`whosits` is a command for planning who sits where at a reception. You give it a plain text sketch of
the room, with names typed around the tables, and a list of the hosts' wishes. It works out who is
beside, opposite or back to back with whom, says which wishes are met, and suggests swaps that would
help. It also lists the place cards in the order that you'd lay them out.

## A first run

The file examples/reception.txt is a sketch of a small reception:

```
                  Mia    Ana    Ben    Leo
               +----------------------------+
               |         Head table         |
               +----------------------------+

          Grandma                              Priya
         .-------.                           .-------.
  Omar  /         \  Aunt Jo   Uncle Ray    /         \  Sam
       |   Roses   |                       |  Lilies   |
  Nell  \         /  Carl            Dee    \         /  Tess
         '-------'                           '-------'
           Hugo                                empty

                       Ivy       Jack
                +--------------------------+
                |         Friends          |
                |   +------------------+   |
                |   |                  |   |
            Kim |   | Lars        Noor |   | Pete
          Quinn |   | Rita         Uma |   | Vic
                +---+                  +---+

                         [Entrance]
```

The hosts' wishes for it are in examples/wishes.txt:

```
# The head table is settled.
Mia, Ana, Ben and Leo stay

Grandma sees the head table
Omar beside Nell
Priya beside Tess
Aunt Jo apart from Uncle Ray
Kim opposite Lars
Carl with Dee
```

From this folder, build the command and check the wishes:

    stet build -o tmp/whosits
    tmp/whosits check examples/reception.txt examples/wishes.txt

It prints this:

```
Wishes (6 of 10 met)
  met      Mia stay
  met      Ana stay
  met      Ben stay
  met      Leo stay
  NOT MET  Grandma sees the head table   at Roses, facing south
  met      Omar beside Nell
  NOT MET  Priya beside Tess             both at Lilies
  NOT MET  Aunt Jo apart from Uncle Ray  at Roses and Lilies, back to back
  met      Kim opposite Lars
  NOT MET  Carl with Dee                 at Roses and Lilies, back to back

Swaps that would help (take any or all)
  Swap Grandma (Roses) and Nell (Roses)
    grants: Grandma sees the head table
    redraw: these names won't fit as drawn, so make room and check again
  Swap Tess (Lilies) and Uncle Ray (Lilies)
    grants: Priya beside Tess
    grants: Aunt Jo apart from Uncle Ray
  Move Carl (Roses) to the empty chair on line 12, column 48 (Lilies)
    grants: Carl with Dee
```

You can take any of the swaps without losing a wish that's met. To take one, retype its two names in
the sketch, and then check again. A `redraw` line warns that you'll have to make room first.

To see how the sketch was read, run `tmp/whosits seats examples/reception.txt`. North is the top of
the page. Here's one of the tables that it lists:

```
Roses (round, 6 guests)
  Grandma  faces south  beside Aunt Jo and Omar; opposite Hugo
  Aunt Jo  faces west   beside Grandma and Carl; opposite Nell; back to back with Uncle Ray
  Carl     faces west   beside Aunt Jo and Hugo; opposite Omar; back to back with Dee
  Hugo     faces north  beside Carl and Nell; opposite Grandma
  Nell     faces east   beside Hugo and Omar; opposite Aunt Jo
  Omar     faces east   beside Nell and Grandma; opposite Carl
```

To list the place cards, run `tmp/whosits cards examples/reception.txt`. The list begins:

```
Friends (U-shaped, 10 guests)
   1.  Ivy    faces south
   2.  Jack   faces south
   3.  Pete   faces west
   4.  Vic    faces west
   5.  Uma    faces east
```

Give `-` as the sketch to read it from standard input. The exit code is 0 if all is well, 1 if a name
is ambiguous, a wish isn't met or there's no table, 2 if the input can't be read, and 3 if the output
was lost.

The next three sections say how to use it on a reception of your own. There are some exceptions to
what they say, and [Limits](#limits) lists the known ones.

## Drawing a sketch

- Draw each table as a closed outline, with any punctuation or box-drawing characters, in a
  fixed-width font. It may have a one-line label inside, without square brackets. You can put
  ornaments around the label, such as an underline, stars or emoji, but see the limits.
- Shapes that share sides are one table if at most one of them holds writing. If two or more do,
  each stands alone.
- Type each name on one line, next to its chair. Put two or more spaces between names. A wide space
  counts as one.
- A name may have an aside of words in round brackets or quotes, as `"Big" Jim` and `Jo (🌱 vegan)`
  do. It can be at the start, in the middle or at the end. Type it the same way in the wishes.
- Type `empty` for a spare chair.
- Put anything that isn't a guest in square brackets, such as a title, `[Band]` or `[Entrance]`.
  That makes it a landmark, and so is a shape that holds only bracketed words.
- For a doorway, type `[Entrance]` or `[Door]` into the wall, with nothing else but spaces in the
  gap. A line with any other gap may be a table that doesn't close, so the names by it are reported.

Each command ends by listing any ambiguous names, with their lines, columns and reasons. A name is
ambiguous if it's midway between tables or the ends of a U, at a corner, behind another name, inside
a table, far from any, by an outline that doesn't close or isn't read as a table, typed twice, or
reads as two people.

A round table is evenly seated if its two sides have chairs on the same lines, spread equally above
and below its middle as it looks on the page, and it has one chair over its middle and one under, or
neither. There each chair is opposite the one halfway around, and no other. Empty chairs and places
held for ambiguous names count as chairs. At any other round table, it goes by the way guests face.

`cards` starts at the landmark called `[Entrance]` or `[Door]`, and always goes on to the nearest
table. It goes clockwise around each one from its top, and through the inside of a U. If just one
chair is over a circle's middle, it comes first.

## Writing the wishes

Type one wish on each line. A line that begins with `#` is a comment.

| Wish | What it asks |
|-|-|
| `Al with Bo` | They're at the same table. |
| `Al beside Bo`, or `next to` | They have neighboring chairs at one table. |
| `Al beside Bo or Cy`, `Al with Bo, Cy or Di` | Any one of those choices will do. |
| `Al opposite Bo`, or `across from` | They face each other across one table. |
| `Al back to back with Bo` | Their chairs back onto each other, as `seats` shows. |
| `Al apart from Bo` | They're at different tables, and `seats` doesn't show them back to back. |
| `Al at Roses` | Al is at that table. |
| `Al sees the band` | Al has a clear view of that table or landmark, without turning around. |
| `Al stays` | No suggestion moves Al. |

`not` reverses a wish, as in `Al not beside Bo`. A line can begin with several guests, as in
`Al, Bo and Cy at Roses`, which is a wish for each. A wish that names an ambiguous guest is marked
`UNCLEAR`, and none of its guests is moved. The limits give one case where it's refused instead.

### Wishes with "or"

After `with`, `beside` or `next to`, you can give two to six guests as choices:

```
Pip beside Mum or Dad
Gus with Ann, Bob or Cat
```

Part them with commas or `or`, and put `or` before the last. It's one wish, which is met if any of
its choices is. A suggestion may move its first guest or any choice, and may change which choice
meets it, so Mum can go to another table while Pip still has Dad. One ambiguous choice makes the
whole wish unclear, even if another meets it.

Choices can't follow `not`, or be in any other kind of wish, and no guest may be named twice. If the
sketch has a guest called `Sam or Samuel`, those words mean that guest.

## Taking the suggestions

A swap exchanges two chairs, so retype each name where the other was, and leave `empty` behind if a
guest moves to an empty chair. If the two differ in length:

- At a table's side, keep the end that's next to the table where it was. That goes for a name on any
  of a circle's lines, even the top or bottom one.
- Over or under a table, put the middle letter (the left one of two) where the old one's was. If
  that's past the table's corner, use the corner. If the old name was over or under a circle's
  middle, use that middle.

A swap needs redrawing if retyping it this way would run a name, or `empty`, off the left edge, onto
the drawing or within one space of another name, or would lose a wish or unseat or hide a name. It
gets a `redraw` line, as Grandma's does above, since her name is too long for the margin. Such a
swap is still right for the chairs, but you have to redraw that part, and keep the chairs in line
yourself. You can retype any or all of the others, and the sketch will show all that they promise,
except at a double-thick ring of stars, which is among the limits.

Check again afterward. That may find more, since one run never moves a guest twice.

### Group moves

If no single swap can safely grant a wish, `check` looks for a group move, such as taking a couple
to another table. That's several swaps that you make all together or not at all, and it's listed
after the single swaps:

```
  Make all of these together:
    Swap Ann (Table 1) and Eve (Table 2)
    Move Bob (Table 1) to the empty chair on line 7, column 14 (Table 2)
    grants: Ann at Table 2
```

It's one of these, with no chair in it twice:

- Any two swaps, at any tables.
- A run of three to six chairs, exchanged chair for chair with another run as long, in the same
  order or reversed, at the same table or another. In a run, each chair is beside the next, as
  `seats` shows. Empty chairs count, but two empty ones are never swapped.

Other rearrangements aren't tried, such as three guests who each take the next one's chair, or a
whole table of eight. Of the safe moves, you get one with the fewest swaps.

Retype each of its swaps as above. It gets one `redraw` line if its names won't fit once they're all
retyped, or won't along with an earlier suggestion that has no such line.

## Limits

Some things aren't read as you may have meant them, and often there's no warning. So look over what
`seats` prints for a new sketch.

| Tables and walls | How it's read | What to type instead |
|-|-|-|
| A shape drawn inside a table | The table is a room, and its guests are reported. | Use a single outline, and type `[Flowers]` for a centerpiece. Leave one side of a hollow square open, as a U. |
| A table whose side is the wall | That side is the table's, and doesn't block views or seating. If all of a closed room's tables touch its wall, its floor is a table too. | Give the table its own four sides, with a space or a blank line between it and the wall. |
| A side room that holds only bracketed words, such as `[Kitchen]` | It's a landmark, like a dance floor, and guests see through its walls. | Leave off its outer wall, or type `[Door]` into one of its walls. |
| A short box with soft corners, such as `.` or `╭` | It's round. | Use `+` or `┌` for a long table's corners. |
| A circle drawn as a double-thick ring of stars | It's a long table, where a `redraw` line can be missing or needless. | Draw the ring one star thick. |
| Short ornaments over and under a label such as `A + B` or `A (kin)` | They can split the table at the label's punctuation. | Leave off the ornaments, or the punctuation, as in `A and B`. |
| A door with punctuation touching its word, such as `[Entrance/Exit]` or `[Main door, north]` | It isn't a door, so the cards can start at the wrong table. | Type `[Entrance]`, or set the word off with spaces, as in `[Entrance / Exit]`. |
| A door that's seen at a shallow angle to its own wall | The wall can hide it, so `sees the door` isn't met. | Widen the gap, with spaces on both sides of `[Door]`. |

| Names | How it's read | What to type instead |
|-|-|-|
| A lone name inside a table | It's the table's label, and gets no seat or report. | Type every guest outside the outline. |
| A name typed on two lines | It's two guests, or one line is reported. | Type it on one line, and shorten it if need be. |
| An aside of only dots or a quoted star, as in `Jo (...)` or `Jo "*"` | The aside is lost, and the guest is `Jo`. | Put a word in it, as in `Jo (tbc)`. |
| Two spaces just inside quotes, as in `Jo "  Bo  " Lee` | It's split into three guests. | Type `Jo "Bo" Lee`. |
| A name that begins with an apostrophe, on the same line of a circle as one that ends with one, as in `'Iolani \_____/ Chris'` | The first apostrophe can be lost. | Type the two names on different lines, or use the letter ʻ, as in `ʻIolani`. |
| A wish that begins with a name that reads as two people, such as `Tom Lee, Jr.` or `Mum & Dad` | The whole list is refused for an unknown guest. | In both files, type `Tom Lee Jr.`, or give each person a name of their own. |

| Neighbors | How it's read | What to type instead |
|-|-|-|
| Several names over one long name | Only the nearest to its middle is back to back with it, so `apart from` is met for the others. | Shorten the long name, and type it under the guest that it backs onto. |
| Neighbors around an inside corner of a U | They can count as back to back, in place of the two who are. | Type those names further from the corner. |
| A name that's reported as having another between it and the table | It holds no place, so the guests on its two sides count as beside each other. | Type it right next to its own table. |
| One row of guests at a small table, with the other sides bare | The two at the row's ends count as beside each other. | Type `empty` at the far side, or draw the table wider. |

## What's proved, and what's only tested

A proved rule has been checked by the compiler for all inputs, and a tested one only on examples.
To check both yourself, run `stet prove --thorough` and then `stet test --thorough --scripts`.

These rules are proved, for every input on which the command finishes:

- Every name that was found gets exactly one seat or is listed once as ambiguous, never both.
- Each seated guest gets exactly one place card, with the name as it was found. An ambiguous name or
  an `empty` chair gets none. The cards are numbered from 1 along the walk, with no gap.
- The walk visits each table once, and always goes on to the nearest one that's left. It passes each
  chair once, in order around its table. If just one chair is over a circle's middle, it comes first.
- Guests at different tables never count as with, beside or opposite each other, even in a wish.
- With, beside, opposite and back to back always go both ways.
- A wish to be apart is never met by guests who are at one table, or were found to be back to back.
- A wish to stay is met in just one chair. That it's the guest's own chair is only tested.
- A wish with `or` is met just when at least one of its choices would be met as a wish by itself.
- No line of wishes is dropped. Unless the list is refused, every line but a blank one or a comment
  gives at least one wish, and all of its wishes reach the check.
- You can take any of the suggested swaps and group moves, each one whole. Every wish that was met
  stays met, and each suggestion still grants what it would alone, which is at least one wish. This
  is about guests changing chairs, and not about retyping the sketch.
- No chair is in two swaps. No suggestion uses a place that's held for an ambiguous name, or moves a
  guest of an unclear wish.

The proofs start from what the program has read, and stop before it prints. These steps are only
tested, so a mistake in one could still give you a wrong answer, as some of the limits above do:

- Reading the sketch: finding the names with their asides, the tables and their shapes, a label's
  ornaments, the walls and the entrance, measuring distances, and working out where each guest sits
  and faces, what they see, and who is beside, opposite or back to back.
- Reading the wishes: finding the lines and the comments, and each wish's guests, its choices and
  what it asks. That includes finding all the guests of an unclear wish, and reading a name with "or"
  in it as one guest.
- Judging whether a wish is met, beyond the rules above, as for `at` and `sees`. The proof about
  suggestions takes those verdicts as right.
- Finding suggestions: that you get a swap whenever a safe one would help, and otherwise the best
  safe group move, if there is one.
- Printing: all that `seats` shows, the words for verdicts and suggestions, the cards' numbers and
  layout on the page, and the exit codes.

Retyping is checked on every run, but that check isn't proved. It looks at whether a suggestion's
names fit and its wishes still hold, alone and along with the others that have no `redraw` line. It's
tested by retyping names up to 22 columns wide and reading the sketch again, for every kind of wish
and in cramped halls too. It can't cover a name that's typed somewhere other than this page says.

The tests cover these cases:

- Generated halls are compared with plain versions of the rules. They have circles in twelve styles,
  long tables with chairs on all sides, Us that open any way, and walls.
- Other sketches are drawn by hand or damaged, or have evenly seated circles, tables that share
  sides, or doors in every part of a wall.
- Names and labels have many kinds of punctuation, and asides in any position. A table with
  ornaments around its label is compared with the same one left plain.
- Names of any lengths are typed one over the other, and retyped beside flat and lopsided circles.
- In small generated weddings, with and without `or` in their wishes, every swap and group move is
  tried with every choice of the earlier suggestions.
- The built command is run on a hall of 3,200 guests, and on one of 304 in couples with 30 wishes
  that can't be granted. Each is also checked with wishes of six choices.
