# Notes

## Rules that must always hold
README.md's limits give the known cases where the program falls short of a rule on this page.

1. Every name gets exactly one seat, or is reported as ambiguous. That goes for a name with an aside in round brackets or quotes, anywhere in it, which is printed as typed.
2. Guests who sit back to back at different tables never count as table companions. Nor do any guests at two labeled tables, even if the tables touch.
3. Whichever suggestions I take, each one whole, every wish that was met stays met, and each suggestion grants what it says. If none of them says to redraw, I can retype them as README.md says, at any chair of any table, and the sketch shows all that was promised.
4. If you're beside me, opposite me or back to back with me, then the same goes the other way.
5. Every seated guest gets one place card, in the order that I'd pass the chairs.
6. At an evenly seated round table, I'm opposite the chair halfway around and no other, however the circle is typed and however long the names are.
7. If a safe group move would grant a wish that has no suggestion yet, I'm offered one, with as few swaps as will do.
8. A wish with `or` is met just when at least one of its choices would be met as a wish by itself. But a line that can be read without choices is read that way, even if a guest's name has "or" in it.
9. Ornaments around a label never change an answer.

## Other rules
Text
- Files are UTF-8. Tabs stop every 8 columns, wide characters take two, and a row is as tall as two columns.
- Names match whatever their case, spacing or style of apostrophe. Accents count.
- A name with "&", ",", "/" or "and", or with "+" before a word, reads as two people. "Tom + 1" and "Sam (cousin)" are one guest each.
- Any dash or apostrophe is part of a name. A tab parts two names, and so does a bar, a star or a semicolon outside an aside. So do two spaces inside single quotes, or inside double quotes that open with a space.
- Brackets or quotes around a whole name or label are left out. So are those around nothing but a line, as in the drawn chair `(_)`, and quotes around nothing but punctuation.
- A pair of brackets or quotes draws a table if an outline goes on from both of them, above and below. A line that runs past them doesn't count. Brackets with a space or no words just inside need only one such curve, and any mark on the other side.

Tables
- A gap of one column in an outline is closed. A wider one, or a label typed into the outline, leaves it open.
- Ornaments are read as spaces. They include an aside with no words at either end of a label, as in `(*) Roses (*)`, and a ring all around one. But a ring with a bar, a slash, a round bracket or the table's own mark in it is drawn like a table, and is a shape inside the table.
- A line that joins a table's two sides is no ornament. Nor is a bar that runs from its top to its bottom, or a mark that's drawn there as its sides are. A bracket, slash, colon or plus between two unbroken lines belongs to the label, and parts no tables, unless the outer sides are drawn with it too.
- Where shapes that share sides stand alone, a blank one is a table too. A name that's across the joint of two tables is ambiguous.
- A line that touches a closed shape is a wall, unless it stays within 12 columns and 1 row of one, as a drawn chair or a pointer from a name does. Fewer than four marks together aren't a line, unless a door breaks them.
- A door is a landmark with the word "entrance", "door" or "doors" in its name. The doorway itself blocks nothing.
- A line that's broken by a door is a wall, whether it runs across, down, at a slant or around a corner there. It stays open if it has another gap, where two loose ends point at each other or a corner is missing, unless it touches a closed shape or would close one without its doors.
- A table with curved sides or corners is round, unless it's more than about twice as long as wide. One with a hollow is U-shaped. Any other is long.
- A circle's middle is where it looks to be. Underscores and dots lie at the foot of their line, and overlines and quotes at its head, which can move the middle by half a line. Guests face that middle if the circle's widest lines lean the same way. A name is over or under the middle if it comes within a column of it.
- A table labeled 5 is "Table 5". One with no label is named by its line and column. If a table holds several phrases, none is its label, and all are reported.

Seats
- A name has to be within 12 columns and 2 rows of its table, and 2 columns nearer to it than to another table's edge. Nobody is seated through a wall.
- A name is ambiguous if it's as near to an open line as to its table. So it is if it's nearer to a landmark's outline, or is outside a room with no more than one name in it and nearer to that, since either shape may have been meant as a table.
- An ambiguous name holds a place, shown as "(Sam?)", at each table where it may belong. Like an empty chair, it parts the guests on its two sides.
- At a round table, the next chair is beside you if it's less than 150 degrees around. That and the order of the cards are measured from the middle of the lines that the circle is typed on, wherever its middle looks to be.
- At a round table that isn't evenly seated, chairs that face 150 or more degrees apart can be opposite. At one that is, and has few chairs, a guest can be both beside and opposite another.
- At other tables, the next chair is beside you, even around a corner, unless it's over 20 columns along the edge or faces the opposite way. Opposite chairs have only table between them, and are within 6 columns or 1 row of straight across, or their names overlap.
- Back to back means facing apart, with the table edges within 32 columns, the names within 3 rows, and no wall or table between, not even another arm of their own. That can happen inside a U, and those guests are companions, but never within a round table.
- Names within 5 columns of each other are near enough to be beside or back to back, however long they are.
- Back to back, and opposite except at an evenly seated round table, pair the chairs that are each other's closest match. A tie counts for both. If one name is over another, they're straight behind each other at the columns that they share, so they're a closer match than names that share none.
- A guest sees something if its middle is within 60 degrees of straight ahead, with no wall, line or other table that has chairs in the way. Everyone sees their own table, and no table hides a landmark that's on it.

Wishes
- A line that can't be read, or names someone or something unknown, stops the check. Every such line is listed. That includes a line that breaks README.md's rules for `or`, as `Mum and Dad beside Dad or Pip` does, since Dad's own wish names him twice.
- `or` may be in any case. A choice's own name may have "or" or a comma in it. If the choices can be split into guests in several ways, the earlier names are as long as they can be.
- The row of a wish with `or` that isn't met ends with its first guest's table, and the way that they face.

Swaps
- Earlier wishes get first pick, both of swaps and of group moves.
- The best swap grants the most wishes, then stays at one table, then uses an empty chair, and then is shortest.
- A swap that would lose a wish, or unseat or hide a name, when it's retyped alone or with earlier ones, is a last resort. These come after all the others, for wishes that still have none, and always say to redraw, even if they only fail along with a swap that says so too.
- A swap also says to redraw if its retyped name would uncover one that's hidden from its table, or would be read as a different name. Of two swaps that can each be retyped, but not together, the later says to redraw. Landmarks and stray marks count as the drawing.

Group moves
- They come after the last resorts too. Each unmet wish that no suggestion grants yet gets its best safe one. Whether it says to redraw plays no part in choosing it.
- One is safe if it uses no chair of an earlier suggestion, no held place and no guest of an unclear wish, and keeps rule 3. It's judged only whole.
- The best has the fewest swaps, then grants the most wishes, then has all of its chairs at one table, then moves the fewest guests, and then is shortest, adding up its swaps' distances. Any other tie goes to the one whose chairs `seats` lists first.
- Two empty chairs that meet in an exchange of runs rule nothing out, even if an earlier suggestion fills one.
- Its `grants` lines give every unmet wish that it meets, in the order of the wishes, even one that an earlier suggestion grants too. All of those count toward the best.
- Each of its swaps names first the guest that `seats` lists first, and the lines go in that order too.

Cards
- The walk starts at the first door, or else at the top left. Of two tables that are equally near, it takes the one that's drawn first.
- `seats` goes around a table as `cards` does. A lone chair over a circle's middle comes first even if it's empty or held. Otherwise the order starts at the circle's very top, so a name that leans left of that comes last.
