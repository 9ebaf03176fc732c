# Fastener Description Decoder

This web page shows a buyer which differently worded stock lines are the same bolt or screw, so that their orders can be combined. One supplier writes `HHCS 1/4-20 x 1 SS PLN`, and another spells out "stainless hex bolt". The page reads each description as a diameter, a thread spacing, a length, a head, a material and a finish, and groups the lines that agree in all six. It has no server, and it keeps your lines in your browser.

## Try it

The page is written in Stet, whose pages are experimental, and it has only been tried in Chromium. To start it you need Stet, and Node 22.15 or later. Run this command in the project's folder, and open the address that it prints.

    stet run --watch

The page opens on a sample list, which your first paste replaces. Click **Paste lines**, paste the list below, and click **Add 6 lines**.

```
Supplier,Description,Qty
Acme,HHCS 1/4-20 x 1 SS PLN,100
Best,Stainless hex bolt .250-20 x 1.00 plain,250
Cole,HHCS 1/4-20 x 1 SS,40
Acme,SHCS M6x1x20 A2 PLN,500
Best,DIN 912 M6 x 20 coarse 304 plain,1200
Cole,HHCS M6x1x25.4 SS PLN,75
```

Now click **Same parts**. It shows these two groups and their totals.

| Group | Part | Total |
|-|-|-|
| Group 1 · 2 lines | M6-1 x 20 mm, socket head, 18-8 stainless steel, plain finish, hex socket drive | 1,700 pcs combined |
| Group 2 · 2 lines | 1/4-20 x 1 in, hex head, stainless steel, plain finish | 350 pcs combined |

Cole's first line names no finish, so Group 2 lists it as "1 possible match, not counted". Cole's second line is an inch long too, but its thread is metric, so it matches nothing. **Export** saves the groups as a CSV file.

## How far to trust it

The main rules are proved for every input, starting from what was read in each description. Lines are grouped just when all six attributes are known, everything in them is equal, and no word is in doubt. Inch and metric threads never match, equal fractions and decimals match exactly, and a group's total counts each of its lines once. A house rule, which is your own word on what a supplier leaves out, never changes anything that a line says.

Reading the description is only tested, and so are cutting pasted text into cells, wording the uniform descriptions, writing the CSV, what the page draws, saving and Undo. A misread line can join the wrong group, so look over a group before you order. [Known limits](#known-limits) lists the misreadings that have been found, and [What's proved](#whats-proved) and [What's only tested](#whats-only-tested) have the detail.

## Using it

1. **Paste lines** takes a description on each line, a spreadsheet's columns, or a CSV file. Suppliers, stock codes and quantities are optional.
2. **Stock lines** colors each description by what was read from it. Click a line's number to see every stage's reasoning and a drawing, or to correct it. **Decoder** does the same for anything that you type.
3. **Click a yellow word** to say what it means, or to ignore it. **Dictionary** ranks those words, and lets you change any term, and save or load your own.
4. **House rules** says what to assume where a supplier leaves something out, such as "Eisen's metric lines are coarse".
5. **Same parts** has the orders that could be combined. **Possible matches** says what to confirm about the others. Once a supplier has confirmed one, open the line and click **Fill in from this line** beside that match.
6. **Export** writes the uniform descriptions, or the groups, as CSV. A cell that a spreadsheet would change or run gets a ' in front, so code 007 is written `'007`, and grade 18-8 `'18-8`.

Your lines, terms and house rules are saved in the browser. Escape discards what's typed in a dialog.

Undo goes back 20 changes, until the page is reloaded or another tab saves. Ten thousand lines took one to two seconds to decode and match, with fifty house rules or none, and that's done again after each change. The page says so if the browser has no room to save. If another tab saves after that, this one can't save until its unsaved changes are undone, so export them first.

### Pasting

A first row is taken for headings if a cell has the word "desc" or "description" and no digit, so clear the checkbox to keep a line such as `HEX BOLT SEE DESC`. The first paste replaces sample lines even if they were edited, which Undo reverses.

**Each pasted row keeps its own cells, or the dialog warns before any line is added.** A ditto mark is kept as a cell, and a quoted cell may hold line breaks and separators beside it. Two stray quotes can look just like a quoted cell, so the dialog warns wherever quotes join lines or leave a row short, and wherever strays leave it unsure where a row or a cell ends. That has these limits:

- The rows are judged by how many cells the others have. If stray quotes join the same cells in every row, or in the only one, there's no warning.
- A quoted cell that begins with the separator looks like a ditto mark and an inch mark. If it falls apart into whole rows, it's read so, with no warning.
- In a list of one column, each line is a description, so a quoted cell of two lines becomes two, with only its quotes highlighted.

## The rules for matching

- **Inch and metric threads never match,** however close their sizes.
- **Equal fractions and decimals match exactly.** 5/16 is .3125 and isn't .313. #10 is .190. A number that needs more than seven decimal places, such as 1/3, is left unread.
  - A length may be in either unit, and converts exactly, so `1/4-20 x 25.4 mm` is `1/4-20 x 1`.
- **A missing attribute is unknown.** A line without its diameter, thread spacing, length, head, material or finish can only be a possible match, even with a line that has the same gap. What a house rule fills is no longer missing.
  - Nothing is assumed by custom. `HHCS 1/4-20 x 1 SS` names no finish, so it's a possible match for its spelled-out twin. If your stainless is always plain, add that house rule. Likewise `M8 x 20` has no spacing until it says `1.25` or `coarse`, or a house rule does.
  - A gap can't be taught as a value. A term can't stand for "?" or "unknown", and one that's already saved that way leaves its word highlighted. A metric thread with no diameter is written `M?`.
  - A line with no attribute at all is "Not recognized", and matches nothing.
- **A leftover or contradictory word holds a line at "possible",** since it might be what sets the part apart. "Steel, stainless" is no contradiction, but "carbon steel, stainless" and `8.8 SS` are.
- **Grade, drive and features count once either line gives them.** Grade 5 isn't grade 8, and is only possibly "steel". Lines whose features differ, such as a full thread and a partial one, are at most possible matches.
- **Some names mean the same part.** 18-8, 304 and A2 are one grade, and 316 and A4 are another. The built-in dictionary follows catalogs in treating a hex bolt as a hex cap screw.
- **Two spellings of a buyer's own value differ.** A material "6061 aluminum" is described like grade "6061" with material "aluminum", but they're different parts.

## The rules for reading

**Numbers are read by context, or not at all.** `1-64` is gauge #1 and `1-8` is one inch. `4 x 40` could be #4-40 or M4, and `11/2` could be 1-1/2, so both are left over.

Below, "unread" means that the text is highlighted and the attribute is unknown, so the line joins no group, and that attribute rules out no match.

### Diameter or length

- **The length may come first, so a bolt that's shorter than it's wide is unread.** In `1" x 1/4" UNC`, `30mm x 8mm dia` or `8" x 1/2"`, neither measure is read, and nor is a spacing that has no label. That goes for a true `1/4 x 3/16 UNC` too, and for a bare gauge, as in `10 x 1/8`.
  - The line settles the order by M or # on the diameter, a spacing or series straight after the first measure, or a label that agrees. So `M6 x 5`, `1/4-20 x 3/16`, `1/4 UNC x 3/16`, `1/4 dia x 3/16` and `1/4 x 3/16 long` are all read.
  - The thread is still inch or metric if both measures are. In `30mm x 1/4"` it could be either.
  - `30mm x 6mm` is unread, since M6 is a standard size and 6 mm is no usual pitch for an M30. But `16mm x 2mm` and `30mm x 6` are a diameter and a pitch.
  - A length that comes first isn't noticed if it's the smaller measure, or if nothing shows that it's in inches or millimeters. `1/4" x 1/2"` is a quarter-inch bolt, and `2 x 1/4` is 1/4 in long, with the 2 left over.

### Spacing or length

- **A number that could be the spacing or the length is unread,** in these four cases.
  - From half an inch up, it stands alone after the x and could be the spacing. `3/4 x 16` is offered to both 3/4-10 x 16 and 3/4-16 x 10, and an everyday `1/2 x 13` is highlighted too. A length, a series or a spacing label anywhere on the line makes it the spacing, as in `1/2 x 13 x 2`, `3/4 x 10 UNC` and `1/2 x 13 TPI`. `3/4 x 12` is a length, since 12 is no standard spacing there.
  - It's a mixed number that could be a spacing and a length, as in `1/4 20 1/16` or `3/4 - 10 1/2`. An x before the length settles it.
  - It would be an odd spacing, as in `3/8-8-1/2"` or `3/4 x 12 x 3`. Write it as `3/8-8 x 1/2`.
  - It's any spacing that's joined to a fraction, and the bolt would be shorter than it's wide. `3/4-10-1/2"` and `3/4-10½"` have no spacing and no length, but `1/4-20-1/2"` is 1/4-20 x 1/2. A space divides a usual spacing from the length, so `3/4-10 1/2"` is 3/4-10 x 1/2, with nothing highlighted.
- **Some wordings fit two sizes, and are read in one way.** These leave an attribute unknown or a number highlighted, so they join no group as they stand, but they can miss a possible match.
  - Any other lone number that could be the spacing is taken for it, as in `3/8 x 16`, `3/4 - 4` and `M16 x 4`. Add `long` if it's the length. `1" x 14` is a length, and so is the mixed number in `5/8 x 11 3/8`.
  - `1-1/2 UNC x 6` has 6 turns to the inch, and no length.
  - Among bare numbers a standard thread wins, so `8 1-8` is 1-8, with the first 8 left over.

### Coarse and fine

- **On a lag, wood, self-tapping or self-drilling screw, "coarse" and "fine" are unread,** since such a screw cuts a thread of its own. They give no spacing, and don't settle a lone number, so `lag 3/4 x 10 coarse` has neither a spacing nor a length.
  - If the line states its spacing, or says UNC or UNF, they're checked against that as on a machine screw. So `lag 3/8-7 x 4 coarse` is 3/8-7, with "coarse" highlighted.

### Commas and points

- **A comma between digits, with no space, is a decimal point only inside a metric size. Where it isn't taken for one, a length or a diameter that runs through it into leftover digits is unread, along with them.**
  - Inside a metric size, `M8x1,25` has a pitch of 1.25 and `M3,5 x 16` is an M3.5, but `M8x1,25 mm long` is M8-1 and 25 mm long.
  - After "pitch" on a metric thread, it's a point if that gives a usual pitch for the diameter, unless a length label claims the digits after it. So `M8, pitch 1,25 mm` is M8-1.25, but `M8, pitch 1,25 mm long` and `M8, pitch 1,20 mm` are M8-1, and 25 and 20 mm long.
  - A usual pitch there is the size's coarse or fine one, or another size's that lies between 1 mm and the coarse one. The sizes run from M1.6 to M36.
  - `M6x1x12,5` has no length, so it's offered to both 12 and 12.5 mm bolts, and so is `M6x1 12,5 mm long`. `x 1,6061` has none either, until 6061 is taught.
  - `3,5 mm x 16 mm` has no diameter, and nor has `M6,3 x 25` or `M8,30`. A unit, M or # still makes the thread inch or metric. Its spacing and its length are kept only if a decimal point would give the same ones, so `0,5" x 13 x 2` has neither.
  - The measure is kept if the digits aren't left over. They may be another measure, as in `M8,30mm`, or a word that the dictionary has, even an ignored one, as in `M8,8.8` and `M6x1x12,8.8`. A length is also kept if its unit comes before the comma, as in `x 12mm,5`, or if it couldn't be the decimals of the number before it, as in `6061,1" long` on an inch thread.
- **A point between a word and a measure is left unread where it could belong to either,** as in `DIA.5` or `LEN.75`. Add a space to settle it. `DIA.8mm`, `DIA.3/8`, `DIA.250` and `x.75` can each be only one thing.

### Slashes

- **A gauge thread may have a slash.** Where the diameter stands, a gauge, a slash and that gauge's standard coarse or fine spacing are that thread, with or without `#`, `No.` or an inch mark. So `8/32` is #8-32, and the stages say why.
  - It stays a fraction as a length, in a mixed number, and where a dash and a spacing follow it, so `8/32-20` is 1/4-20. Other fractions, such as `5/32`, are always fractions.
  - The standard spacings run from #0 to #12. A diameter that really is `6/32` or `1/64` of an inch needs its spacing after a dash, or a decimal.
  - After a dash, an inch mark is passed over only before an x. So `8-32" x 1/2"` is #8-32, but `#10-24"` is 24 inches long.
- **A slash in a metric size doesn't divide,** so `M16/2` and the length in `M12 x 100/40` are left over. A fraction below one, or a mixed number, is inches unless it says otherwise, so `M6 x 1-1/2` is 38.1 mm long, and `M6x1x12 1/2` doesn't match `M6x1x12.5`.

### Counts

- **A mixed number with a space in it is unread where a count may have joined it.**
  - A fraction whose two numbers are both multiples of five may be box and case counts. So `x 2 100/1000` and `x 2 50/600` have no length, but `x 2 1/10`, `x 2 5/8` and `x 2-100/1000` do.
  - A whole number before such counts keeps any other meaning that it has, so `1/4-20 100/1000` is 1/4-20 with no length. The gauge thread `5/40` is still one where the diameter stands.
  - A diameter's whole number may be a count if the number after its dash is left over, as in `Pack of 4 3/8-16` or `SAE 5 3/8-16`. The thread is still inch, and the length is kept if it's the same without the whole number. `1 1/4-7` is read, and so is `Pack of 2 3/4-10`, as 2-3/4, since ten turns could suit that.

### Grades, types and codes

- **18/8 is the stainless grade wherever it stands,** and never a size or a piece of one. In a mixed number the fraction is less than one, so `x 1 18/10` is one inch long, with 18/10 left over. `x 5/4` and `x 13/2` are lengths.
  - Other grades that are numbers, such as 304, 18-8, 8.8, 18/10 and 18/12, are sizes only where a sign makes them so, as in `x 304`, `length 304` or `304 mm`.
  - A whole number from 100 up needs such a sign to be a length, so `6061 1/2" long` is half an inch long, with 6061 left over. A smaller number that the dictionary lacks can be taken for a size until it's taught with its word, as in `Alloy 20`.
- **A type number never joins a fraction across a space.** That's a whole number straight after Type, Grade or GR, or one that hangs by a dash on the end of a code. So `Type 1 3/4-10` and `A325-1 3/4-10` are 3/4 in across, and the 1 is left over unless the dictionary knows it.
  - The text can't always settle this. `A325 1 3/4-5`, `Type 1-3/4-5`, `Class 1 3/4-5` and `marine grade, 1 3/4-5` are all 1-3/4 in across, and `A325-1 3/4-5` never is.
  - A code has a digit in it or is a single letter, so `HHCS-1 3/4-5` is 1-3/4 too.
  - A term leaves its last digit to a size that stands apart from a code, or after a comma. So `A325 1 3/4-5` is still 1-3/4 once `A325-1` is taught, though `A 2 1/4-20` is A2 and a standard thread. But teaching `Type 1` does take the 1 from `Type 1-3/4-5`, just as `GR5-1/2-13` is a half-inch bolt.
- **A W is passed over only with a slash straight after it.** Any other is a leftover word, as in Whitworth `W3/8-16` or at the end of `W/W`, and the size beside it is still read. `W` and `W/` are separate terms, so teaching one doesn't change the other. Inside a longer phrase the slash makes no difference.

### Labels, and measures of something else

- **A label between two numbers goes with the one that has no other,** and a comma beside it counts too. So `25 mm length, 8 mm dia` is an M8 that's 25 mm long, and `pitch 0.5` is no diameter.
- **A term doesn't reach across a comma for a label,** so `material: brass, finish: plain` has no brass finish.
- **A measure of something else is left over,** as in `thread length 1"`, `drive size 5mm` or, at the start of a phrase, `head dia 10mm`.
  - A measure with no x or length label is never the length straight before a drive's name or "wrench", or alone in round or square brackets. So `M6x1, 5mm allen`, `1/4-20 1" Phillips` and `1/4-20 (6mm)` have no length, but `M6x1 x 20mm allen` and `1/4-20 (1" long)` do. "Socket head" names a head, so `M6x1 20mm socket head` is 20 mm long.
  - Elsewhere such a measure can still fill a gap unnoticed: `M6x1, allen 5mm` gets a length, and `#2 Phillips` is a #2 screw if the line has no other diameter.

### Heads, drives and coatings

- **Flange, flanged or FLG with no other head is a hex flange only if the line names no drive but hex.** Beside Torx, Phillips, a hex socket or any other drive, it's unread. `Hex flange screw torx` and `HFB torx` say hex themselves.
  - The dictionary takes "hex drive" for a hex socket, so that leaves a flange unread too. A drive that the dictionary lacks is only a leftover word, and a term of your own for a hex flange is taken at its word.
- **A lone HEX, HX, hexagon or hexagonal after `drive:` or `drive type:` is read as "hex drive" is,** so it gives a hex socket and no head. Where other words give a hex, hex flange or hex washer head, it adds nothing, so `flange bolt, drive: hex` is a hex flange with no drive.
  - The label needs its colon, so `slotted drive hex bolt` has a hex head. So has `drive: hex head`, where the word isn't alone.
  - `HEX SKT` and `HEX SOC` are read as `HEX SOCKET` is.
- **"Zinc aluminum" before coated, coating, flake or finish is the finish "zinc flake",** and so is "zinc flake" itself. It gives no material, and it differs from zinc, so a line that says both is highlighted.
  - ZN, ALUM and "aluminium" do as well, with spaces, dashes or a slash between the words. A comma divides them, so `zinc, aluminum, coated` is an aluminum bolt with a zinc finish. So is `zinc aluminum` with none of the four words after it.
  - A color before it is left over, as in `black zinc flake`.

## House rules

A house rule is your own word on what suppliers leave out. The page starts with none, and offers three for all suppliers, each one click away: stainless steel is plain, metric is coarse, and zinc is steel. These always hold:

- **A rule never changes anything that a line says.**
- **Every assumed value is marked wherever its line is listed or exported.**
- **A line that still lacks its diameter, spacing, length, head, material or finish joins no group.**

A rule has three parts.

- **One supplier, or all.** Capitals in a name don't matter, and nor do spaces around it. A line with no supplier, and the Decoder, get only the rules for all.
- **Any of four conditions, or none:** thread system, head, material and finish. All those given must hold. A value has to be the very one, so "steel" doesn't take in stainless steel, nor "zinc" yellow zinc.
- **One thing to assume:** coarse or fine spacing, a head, a drive, a finish, or a material with or without a grade. The values are the dictionary's, your own included, and a rule keeps its values if you later forget their terms. A diameter, length or thread system is never assumed.

**Filling a gap**

1. A rule fills only an attribute that the line leaves out. A line with anything highlighted, or that's not recognized, gets nothing.
2. Conditions look at what the line itself says, never at an assumed value.
3. For each attribute, the supplier's rules whose conditions hold beat the rules for all. If the winners disagree, it isn't filled, and the line's stages name them. The order of the rules never matters.
4. A grade comes only from rules that assume the line's material, whether that's stated or assumed. A rule with no grade has no say in the grade, so it neither beats nor contradicts one that has.
5. A spacing is what the word "coarse" or "fine" gives that diameter. Where that's nothing, as for a fine M10, and on lag, wood, self-tapping and self-drilling screws, it stays unknown, with nothing highlighted.
6. Where a line says plated, PLTD or coated, a finish that would be assumed plain stays unknown.

A rule that's beaten doesn't step in where the winners fill nothing. An assumed value counts as if the line had said it, so it can complete a group, or rule out a match. Inch and metric threads still never match.

**Showing it.** Wherever a line is listed, it says in words what was assumed, and its stages name the rule. A group with such lines says how many pieces of its total rest on rules. Each rule shows how many lines it fills, and winners that agree each count the line. Uniform descriptions carry no mark. Both exports end with a column, "Assumed", which lists the line's assumed attributes in this order: "thread spacing, head, material, finish, grade, drive". It's empty if there are none.

**Keeping it.** A change to the rules applies at once to every line, and can be undone. Rules are saved as terms are, and they outlast Clear lines. A change to a rule that another tab has changed or removed is refused. The file of terms carries the rules too, and loading it adds them, unless one is damaged, when none of the file is loaded. The same rule is never listed twice. Files and saved lists from before there were rules still load.

## Filling in a line from its possible match

In a stock line's dialog, a possible match has a button, **Fill in from this line**. The Decoder and the cards have none. These always hold:

- **Filling in never changes or removes anything that the line already says.**
- **It changes no other line,** even one with the same wording.

A click adds words to the end of the Description field, for each diameter, spacing, length, head, material, finish, grade and drive that the line lacks and the match has. The match's features are added only if the line has none. What's in the field stays at the front exactly as it is, and the new words are read as those values, with nothing highlighted. They're the uniform description's where those will do, and otherwise a term from the dictionary, so your own values count too.

The click only types for you. The stages and the matches follow the field, nothing is kept until Save line, and Undo reverses the save. The page can't know that the supplier confirmed the match. Each match that's shown adds about a millisecond to a keystroke.

**Its limits**

- There's no button while the field or the match has anything highlighted, or if there's nothing to add.
- A value is left out if no words are found that are read as it, or if they'd bring along a value that the match doesn't give, or change one of the line's. The rest is still added, so the two may stay possible matches.
- A spacing is left out where the length is a bare fraction after the diameter, as in `#10 1/2`, since that would no longer be read. Type an x before it first. A diameter or a spacing is also left out if no bolt has the two together.
- A hex head is left out beside `drive: hex`, since the line would then lose its hex socket drive. Type the head yourself.
- The grade "alloy" is a grade, so it isn't narrowed to the match's grade 8.
- A line that says plated, PLTD or coated isn't given a plain finish.
- A series such as UNF gives its own spacing once the diameter is added. If the match has another spacing, both the diameter and the spacing are left out.

**With house rules.**

- **What a rule assumed for the match is never copied.** Written into the line, it would pass for something that a supplier said, and lose its mark. The line's own rules may assume it too.
- What a rule assumes for the open line isn't lacking, so it stays assumed and marked, unless the words for another value say it too, as `18-8` says stainless steel.
- The rules then apply to the new wording, as to any other. If that would change or drop an assumed value, everything that the match itself says is written out, even where a rule had filled it.

## Known limits

These are all left as they are for now. Unless one says otherwise, it needs no terms or house rules.

**Misreadings that can join the wrong group,** with nothing highlighted:

- "In" after a metric length means inches, so `Hex bolt M8 x 1.25 x 20 in stainless steel, plain` is 508 mm long.
- `PPH 1/4-20 x 1, finish: brass` is solid brass, and so is a line that says `BRASS PLTD` or `BRS PLATED`.
- `HEX BOLT M8x1.25 SS316 L=30mm PLN` is grade 316L.
- Another measure can join the length across a dash. `SHCS 1/4-20 x 1 - 3/16 ALLEN SS PLN` is 1-3/16 in long, and `HHCS 1/2-13 x 3 - 1/2" THREAD GR5 ZP` is 3-1/2 in.
- Another measure can be the length of a line that has none. `M6x1, allen 5mm, socket head, SS PLN` is 5 mm long, and `HHCS 1/4-20 7/16" HX SS PLN` is 7/16 in. So can counts, unless a whole number comes just before them, and `HHCS M8x1.25 100/1000 8.8 ZP` is 2.54 mm long.
- A word about something else can describe the bolt. `HHCS 1/4-20 x 1 STEEL ZINC W/ SS CAP` is stainless, `BOLT HEX + WASHER` has a hex washer head, and `serrated: no, 10-32 x 1` is serrated.
- A hex drive is a hex head in wordings other than those above, such as `Cap screw drive hex`, `SCR CAP HX SKT` or `SCR CAP HEXAGON SOC`.
- An impossible size is taken as written. `M20 x 80 x 4.6` has its class for a pitch, and `#8 x 25` is 25 in long.

**Misreadings that can rule out the true match:**

- `1/2" x 10-32 PPH STL ZP` is 1/2 in across and 10 in long.
- `HHCS 1/2-13 x 1'-6"` is 6 in long, and `HHCS M12x1.75 x 1 m` is 1 mm.
- `HHCS 1/2-13 UNC-2A 2-1/2" LG STL ZP` is 18-8 stainless, and 1/2 in long. With `4" LG` it's 316, and has no length.
- `SHCS,M6X1,20MM,SS,PLN` has a pitch of 1.2 and no length, and `M8x1,25 len` is 1.25 mm long.
- `A325 1 3/4-10 x 3` is 1-3/4 in across, and the 4.8 in `PPH 4.8 x 19mm SMS ZP` is a class of steel.
- `HHCS 1/4-20 x 1 STL YEL ZINC` is zinc with YEL left over, so it's no match for yellow zinc.

**Pasting and exporting**

- Pasting a list twice doubles its totals, with no warning.
- Columns that are left out bring no warning. A line with `LEFT HAND` under "Description 2" is grouped with right-hand bolts, and with a column of units, 5 boxes count as 5 pieces.
- Mending a row in the dialog can undo your choice of columns. Paste `Pack Qty,Order Qty,Description` above `50,5000,HHCS M6x1x20 SS, PLN`, choose the second column as the quantity, and remove the last comma. The first column is then the quantity again.
- A comma in a heading, as in `Description;Price, EUR;Qty`, makes a semicolon file split at commas, until you choose semicolons.
- The exports don't paste back as they were. Code `007` comes back as `'007`, and from the groups' file assumed values come back as stated.

**Elsewhere**

- If you ignore another word for "plated", a rule or filling in can make that line plain. With PLT ignored and the rule "Stainless steel is plain", `HHCS 1/4-20 x 1 SS PLT` is grouped with plain bolts.
- Filling in can end a match, by bringing the line under another house rule. Let every line be coarse, but supplier A's zinc lines fine. Fill in A's `HHCS M8 x 20 8.8` from B's `HHCS M8 x 20 8.8 ZP`, and save. Its assumed pitch goes from 1.25 to 1, and both are "No match".
- In a line's dialog, a match's "Line" link drops what was typed or filled in, without asking.
- Lists with few duplicates are slower. With every line a different part, a change took 2 to 3 seconds for 10,000 lines, and 15 to 19 for 20,000.

## What's proved

These hold for every input, but they start from what was read from the text. **Nothing proves that a description was read rightly,** and a misread line can join the wrong group or miss its match. Also unproved are what the page draws, saving in the browser, Undo, and that the code never panics.

A doubtful word is one that's highlighted. The six attributes are diameter, thread spacing, length, head, material and finish.

**Sizes and parts**

- Two fractions give the same size just when they're worth the same, and none is rounded. Lengths in inches and millimeters are equal just at 25.4 to one, and converting one never rounds it. Turning digits into a fraction, a decimal's too, is only tested.
- A part with an inch thread and one with a metric thread are always different.
- Two parts are identical just when all six attributes are known, everything is equal, and neither has a doubtful word. They're different only if both have a value for something, whether stated or assumed, and the two disagree.
- No term in use gives a value that's empty, "?" or "unknown". Other spellings of those, such as "Unknown", are only tested.
- Every possible match has an attribute or a word to confirm. Which ones are named is only tested.

**House rules.** These rely on four things that are only tested: ignoring capitals in a supplier's name, noticing "plated", PLTD or "coated", telling a screw that cuts its own thread, and the table of spacings. Also only tested are the rules that the stages name, how many lines a rule fills, the form and the file.

- A rule never changes anything that a line says, or what's highlighted, and never gives a diameter, length or thread system. With no rules, or on a line that's doubtful or not recognized, nothing is added.
- Each gap gets just what "Filling a gap" gives it, and that's the same for any order of the rules. A line that was noticed to be plated is never assumed plain.
- An attribute is marked as assumed just when the line has it and didn't say it.
- A line that still lacks one of the six attributes joins no group. The rest of this section holds for lines with assumed values too.

**Filling in.** These compare what the field itself says before and after, leaving out assumed values. They're checked on every call: the line is decoded again with each new phrase, and a phrase that breaks one isn't used. That words are found for every gap is only tested, and so are the button, what happens to the open line's assumed values, and splitting a list of features.

- What was in the field stays at the front, and every value that was read from it is still read.
- If words are added, the line gains a value. Each new value is one that the match itself says, and never one that was assumed for it. The exception is a spacing that comes with a new diameter, where the match gives none. That such a spacing comes from the line's own word, such as UNF, is only tested.
- Nothing is added if either line has a doubtful word, and the new wording has none.
- The new wording never rules out the match by itself. House rules still can, by what they then assume.
- A line that was noticed to be plated is never made plain.
- Saving it is an edit like any other, so it touches no other line, as below.

**What's reported.** Searching, paging and the order of the lists are only tested.

- Each line is there once, in its place, with the reading of its own description, under its own supplier's rules.
- A line's status is what comparing it with every other line would give. One with a missing attribute or a doubtful word is never "Same part". The summary counts those statuses, and **Same parts** and **Possible matches** are given each part of that status once.
- Two lines have the same group number just when they're identical, and just the "Same part" lines have one.
- A group's total takes in each line of that part once, and no other line. So does its count of lines with no quantity. The share that rests on rules takes in just those of its lines that have an assumed value.
- A description's lists of same parts and possible matches each have every other such line once, and nothing else. Neither crosses between inch and metric threads.

**Pasting, editing and exporting.** These start at rows of cells, and stop at rows of cells. Splitting the text, finding each column, reading a quantity, the uniform wording, the headings and writing the CSV are only tested.

- Below any headings, each row that has a description becomes one line, in order, with that row's supplier, code and quantity. The other rows are counted.
- Adding lines to the buyer's own list keeps those that were in it. An edit or a removal goes through just when the line is as the buyer saw it, and touches no other. A refused one changes nothing.
- A change to the lines, the dictionary or the rules keeps the other two, and loading a file keeps the lines.
- Teaching or loading terms drops no phrase. That each phrase then has its newest meaning is only tested, and so is forgetting a term.
- No change lists a rule twice. Adding, changing, removing or loading rules loses none but the one that's changed or removed, and an edit to a rule goes through just when the rule is as the buyer saw it.
- The uniform export has one row for each line, in order, with its own number, supplier, code, description, quantity, uniform description and group, and says "Same part" just for those lines. Its other cells are only tested.
- The groups' export has one row for each "Same part" line and none for any other, with the line's own cells, and each total on its group's first line alone.
- Each row of both exports ends with its line's assumed attributes. Their names and their order are only tested.

## What's only tested

- **Reading the text:** cutting it into words and digits, every stage, and the dictionary. The stages go by rules of thumb, so look over a group before you order.
  - Whole parts are drawn from a catalog of the tests' own, and worded in many styles and orders, half of them with an attribute left out. Three in four wordings are clear, and have to be read exactly. The loose ones may leave gaps, but may give no wrong value, unless they fit two sizes. None may come out as a fully known part that it isn't. A style or a term that the catalog lacks isn't covered by this.
  - There are also examples and random jumbles. Tests put each built-in material and grade, and many type numbers, around a set of sizes, and try every standard thread by its series, and each gauge thread with a dash and a slash. Others draw unknown alloy numbers, odd spacings, slashes in metric sizes, points after words, measures of other things, and names that contradict each other.
  - Drawn parts are also written with the length first, with a decimal comma in the length, and with a tool's size. Every standard inch thread is tried with a fraction after a dash, and from half an inch up with a lone number after the x. Every built-in term is put before a coating, and every head beside every drive. That an unread attribute comes out unknown and highlighted is only tested. What follows from that, no group and no match ruled out, is proved above.
  - They're written with a decimal comma in the diameter or a labeled pitch too, and with counts or a W beside them. Every head is put beside every labeled drive, and "coarse" or "fine" on a screw that cuts its own thread at every standard size.
- **House rules:** worked examples, and drawn lines under drawn, shuffled rules, against a slow model that writes what it assumes into the description. An assumed spacing is compared with the words "coarse" and "fine" at about 160 sizes.
- **Filling in:** worked examples, and lines under house rules. A plain model says what each line should gain, for drawn wordings of drawn parts, for every built-in meaning after every built-in term but the series and the plating words, and for some terms of a buyer's own.
- **Uniform descriptions:** different sizes and different built-in names are described differently, and a drawn part's description reads back as that part. Your own terms can still spell one thing in two ways.
- **From paste to export:** drawn lists, with awkward suppliers and codes, are pasted with each separator and read back from both files by their headings. Drawn rows of ditto marks, inch marks and quoted cells have to keep their cells or bring a warning, and a ditto mark in the first column may change no other cell.
- **The page:** the example at the top, pasting, teaching, editing, filling in, house rules, undo, two tabs at once, full or damaged storage, a phone's width, random use, ten thousand lines with no rules and with fifty, a very long line, and a large file of terms.

Only the rules for filling in rest on a check at run time. The page also checks that a saved workspace or a file of terms is well formed as it loads one.

## The code

    stet prove --thorough
    stet test --thorough --scripts    # some tests need Chromium
    stet release                      # writes the site to site/dist

Everything is in site/src. state.stet holds what's saved, and `views/` draws it. The other folders have no vars or views.

| Folder | What it does |
|-|-|
| `parts/` | It has exact sizes, the standard threads, and the rules for matching and grouping. |
| `decoder/` | It reads a description as a part. |
| `rules/` | It has the house rules, which assuming.stet applies. |
| `fill_in/` | It finds the words that **Fill in from this line** adds. |
| `stock/` | It has the stock list, its analysis and its exports. cutting.stet cuts pasted text into cells, with quoting.stet's three readers, and importing.stet turns those rows into lines. |

**The decoder.** Start at `read` in decode.stet, which lists the stages in order, each with the reason for its place. They pass along a `Scan` (scan.stet), which holds the tokens and what's been made of them. A stage takes tokens with `mark`, keeps them from other stages for a while with `hide`, and highlights them with `leave_unread`, which takes a `Doubt` and its reason.

| For | See |
|-|-|
| Cutting the text into tokens, and points | tokens.stet |
| The spellings of labels and units, and the rules that take only some of them | words.stet |
| Numbers and their units, and which number a label is for | figures.stet, labels.stet |
| The size | size.stet, which runs diameter.stet, spacing.stet, length.stet and order.stet |
| Withdrawing a measure that was a guess | guesses.stet |
| Commas, counts, codes, and measures of something else | commas.stet, counts.stet, codes.stet, asides.stet |
| UNC, UNF, coarse and fine | series.stet |
| The dictionary, its built-in terms, and finding them in a line | dictionary.stet, trade_terms.stet, phrases.stet |
| Heads, materials, finishes and details | naming.stet, hex_drives.stet |

**The tests** of reading are filed by subject, so decoder/commas.tests has the examples, the drawn parts and the page tests for commas. A few subjects have tests but no module of their own, such as grades.tests. decoder/helpers.tests and views/helpers.tests have what the tests share. Parts are drawn from catalog.tests and worded by suppliers.tests, so add a new style of wording there. The spec functions in each proofs/ folder, and the slow models in each model.tests, are kept apart from the code that they check, however alike they look.

The page uses Stet's look, data table, pagination, undo, uploads, icons, dialogs, toasts, tabs, menus, Combobox and MultiSelect. It leaves out these parts, which might have fit.

- **The data table, for groups and the paste preview.** A group is a card with a drawing and its own list of possible matches, and the preview is a row of column pickers.
- **code_view's field, for pasting.** A pasted list has no syntax to color, and leftover words have to be buttons.
- **SearchableSelect, for a rule's values.** Each list has a dozen or two, which a plain select shows well on a phone.
- **Panes, tooltips and shortcuts.** The layout stacks on a phone and has nothing to resize, the stages name each color, and there are few commands.
