# Notes

## Open questions
- A closed ring of stars around a label is both an ornament and a shape inside a table. It's read as an ornament, under rule 11, unless it's drawn like a table (see Tables). Should every ring be one or the other?
- Where several names are over one long one, only the nearest to its middle is back to back with it, since the rule on the closest match stays. Should a wish to be apart count them all?

## Rules that must always hold
1. Every name gets exactly one seat, or is reported as ambiguous. That goes for a name with an aside in round brackets or quotes, anywhere in it, which is printed as typed.
2. Guests who sit back to back at different tables never count as table companions. Nor do any guests at two labeled tables, even if the tables touch.
3. A suggested swap or group move never breaks a wish that was already met, whichever of the other suggestions I take, each one whole. If none of those that I take says to redraw, I can retype them as README.md says, at any chair of any table, and the sketch shows all that was promised.
4. Each suggestion that I take grants the wishes that it says it will, whichever others I take.
5. If you're beside me, opposite me or back to back with me, then the same goes the other way.
6. Every seated guest gets one place card, in the order that I'd pass the chairs.
7. At an evenly seated round table, I'm opposite the chair halfway around and no other, however the circle is typed and however long the names are.
8. If a safe group move would grant a wish that has no suggestion yet, I'm offered one, with as few swaps as will do.
9. A wish with `or` is met just when at least one of its choices would be met as a wish by itself. Rules 3 and 4 are about the whole wish, so the choice that meets it may change.
10. A line that can be read without choices is read that way, even if a guest's name has "or" in it.
11. Ornaments around a label never change an answer.

## Other rules
Text
- Files are UTF-8. Tabs stop every 8 columns, wide characters take two, and a row is as tall as two columns.
- Names match whatever their case, spacing or style of apostrophe. Accents count.
- A name with "&", ",", "/" or "and", or with "+" before a word, reads as two people. "Tom + 1" and "Sam (cousin)" are one guest each.
- Any dash or apostrophe, and an aside in round brackets or quotes, is part of a name, wherever it is. Outside an aside, a bar, a star or a semicolon parts two names.
- Brackets or quotes around a whole name or label are left out. So are those around nothing but a line, as in the drawn chair `(_)`, and quotes around nothing but punctuation.
- A pair of brackets or quotes draws a table if an outline goes on from both of them, above and below. A line that runs past them doesn't count. Brackets with a space or no words just inside need only one such curve, and any mark on the other side.
- A tab parts two names. So do two spaces inside single quotes, or inside double quotes that open with a space.

Tables
- A gap of one column in an outline is closed. A wider one, or a label typed into the outline, leaves it open.
- Stars, dashes, emoji and the like over, under or beside a label are ornaments, and are read as spaces. So is an aside with no words at either end of it, as in `(*) Roses (*)`.
- A line that joins a table's two sides is no ornament. Nor is a bar that runs from its top to its bottom, or a mark that's drawn there as its sides are.
- A ring all around a label is an ornament, unless it has a bar, a slash, a round bracket or the table's own mark in it. Then it's a shape inside the table.
- A shape with another inside it is a room's wall. One that holds only bracketed words is a landmark.
- Where shapes that share sides stand alone, a blank one is a table too. A name that's across the joint of two tables is ambiguous.
- A bracket, slash, colon or plus between two unbroken lines belongs to a label, and parts no tables, unless the outer sides are drawn with it too.
- A line that touches a closed shape is a wall too, unless it stays within 12 columns and 1 row of one, as a drawn chair or a pointer from a name does. Fewer than four marks together aren't a line, unless a door breaks them.
- A line that's broken by a door is a wall, whether it runs across, down, at a slant or around a corner there. A door is a landmark with "entrance", "door" or "doors" in its name. The doorway itself blocks nothing.
- Such a line stays open if it has another gap, where two loose ends point at each other or a corner is missing, unless it touches a closed shape or would close one without its doors.
- A table with curved sides or corners is round, unless it's more than about twice as long as wide. One with a hollow is U-shaped. Any other is long.
- A circle's middle is where it looks to be. Underscores and dots lie at the foot of their line, and overlines and quotes at its head, which can move the middle by half a line. Guests face that middle if the circle's widest lines lean the same way.
- A table labeled 5 is "Table 5". One with no label is named by its line and column.
- If a table holds several phrases, none is its label, and all are reported.

Seats
- A name has to be within 12 columns and 2 rows of its table, and 2 columns nearer to it than to another table's edge.
- A name that's as near to an open line as to its table is ambiguous.
- Nobody is seated through a wall. A name that's nearer to a landmark's outline than to any table is ambiguous, and so is one that's outside a room with no more than one name in it, and nearer to that. Either shape may have been meant as a table.
- An ambiguous name holds a place, shown as "(Sam?)", at each table where it may belong. Like an empty chair, it parts the guests on its two sides, and gets no card.
- At a round table, the next chair is beside you if it's less than 150 degrees around. That and the order of the cards are measured from the middle of the lines that the circle is typed on, wherever its middle looks to be.
- At an evenly seated round table with few chairs, a guest can be both beside and opposite another.
- A name is over or under a circle's middle if it comes within a column of it.
- At a round table that isn't evenly seated, chairs that face 150 or more degrees apart can be opposite.
- At other tables, the next chair is beside you, even around a corner, unless it's over 20 columns along the edge or faces the opposite way. Opposite chairs have only table between them, and are within 6 columns or 1 row of straight across, or their names overlap.
- Back to back means facing apart, with the table edges within 32 columns, the names within 3 rows, and no wall or table between, not even another arm of their own. That can happen inside a U, and those guests are companions, but never within a round table.
- Names within 5 columns of each other are near enough to be beside or back to back, however long they are.
- If one name is over another, they're straight behind each other at the columns that they share, so they're a closer match than names that share none. Of several that are over one name, the closest is the one whose chair is nearest to that name's middle.
- Back to back, and opposite except at an evenly seated round table, pair the chairs that are each other's closest match. A tie counts for both.
- A guest sees something if its middle is within 60 degrees of straight ahead, with no wall, line or other table that has chairs in the way. Everyone sees their own table, and no table hides a landmark that's on it.

Wishes and swaps
- A line that can't be read, or names someone or something unknown, stops the check. Every such line is listed.
- A wish that names an ambiguous guest is unclear. No suggestion moves its other guests, or uses a held place. That goes for a wish with `or` too, even if another choice meets it.
- `or` may be in any case. A choice's own name may have "or" or a comma in it. If the choices can be split into guests in several ways, the earlier names are as long as they can be.
- A line with `or` can't be read if it has an unknown choice, more than six, a guest twice, or no `or` before the last, or if the choices come after `not` or in another kind of wish. So `Mum and Dad beside Dad or Pip` is refused, since Dad's own wish names him twice.
- The row of a wish with `or` that isn't met ends with its first guest's table, and the way that they face.
- A swap also says to redraw if its retyped name would uncover one that's hidden from its table, or would be read as a different name.
- Of two swaps that can each be retyped, but not together, the later says to redraw. Landmarks and stray marks count as the drawing.
- Earlier wishes get first pick of swaps. The best swap grants the most wishes, then stays at one table, then uses an empty chair, and then is shortest.
- A swap that would lose a wish, or unseat or hide a name, when it's retyped alone or with earlier ones, is a last resort. These come after all the others, for wishes that still have none, and always say to redraw, even if they only fail along with a swap that says so too.

Group moves
- They come after all the single swaps, last resorts included. Each unmet wish that no suggestion grants yet gets its best safe one, and earlier wishes get first pick.
- One is safe if it uses no chair of an earlier suggestion, no held place and no guest of an unclear wish, and keeps rules 3 and 4. It's judged only whole.
- The best has the fewest swaps, then grants the most wishes, then stays at one table, then moves the fewest guests, and then is shortest, adding up its swaps' distances. Any other tie goes to the one whose chairs `seats` lists first.
- It stays at one table only if all of its chairs are at the same one.
- Two empty chairs that meet in an exchange of runs aren't swapped, and rule nothing out, even if an earlier suggestion fills one.
- Its `grants` lines give every unmet wish that it meets, in the order of the wishes, even one that an earlier suggestion grants too. All of those count toward the best.
- Each of its swaps names first the guest that `seats` lists first, and the lines go in that order too.
- It says to redraw if it can't be retyped with all of its swaps made, alone or along with earlier suggestions that don't say so. That plays no part in choosing it.

Cards
- The walk starts at the first door, or else at the top left, and always goes on to the nearest table. Of two that are equally near, it takes the one that's drawn first.
- If just one chair is over a circle's middle, it comes first in `seats` as well as `cards`, even if it's empty or held. Otherwise the order starts at the circle's very top, so a name that leans left of that comes last.
