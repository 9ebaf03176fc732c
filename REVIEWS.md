# Reviews

## 2027-01-08, at 076b900

I tried about 220 hand-written wordings and 50 pairs to fill in, with and without house rules and a buyer's own terms. On the built page in Chromium I tried two tabs changing one line, Undo, a damaged save, awkward pastes, both exports pasted back in, a phone's width, 48,000 random jumbles, and up to 20,000 different parts. Nothing panicked, no saved work was lost, and no proved rule failed. Filling in kept its rules. All five bugs are misreadings.

### Bugs, worst first

Each was seen on the built page, by pasting its lines with no terms or house rules. Nothing is highlighted in the first four.

1. **A hex drive is taken for a hex head, and joins the wrong group.**
   - Input: `Cap screw, drive: hex, 1/4-20 x 1, stainless, plain`, `HHCS 1/4-20 x 1 SS PLN` and `SHCS 1/4-20 x 1 SS PLN`.
   - Right: line 1 names no head, so by SPEC.md it's only a possible match, as it is when written `hex drive`.
   - Seen: it has a hex head, is in Group 1 with the hex bolt, and is ruled out for the socket screw. `drive type: hex` does the same.
   - Likewise, `Head: socket, Drive: hex, 1/4-20 x 1, stainless, plain` has a hex head, though it says socket, and is "No match" for the SHCS. So is `SCR CAP HEX SKT 1/4-20 x 1 SS PLN`. `HEX SOC` gives a hex head too, while `HEX SOCKET` rightly gives none.
2. **The word "in" turns a metric length into inches.**
   - Input: `Hex bolt M8 x 1.25 x 20 in stainless steel, plain` and `HHCS M8x1.25x20 SS PLN`.
   - Right: one group, 20 mm long, or else a length that's unread. "In" brings in the material here, and nobody means a 20-inch M8.
   - Seen: line 1 is fully known and **508 mm** long, and both are "No match". It's grouped with `HHCS M8x1.25x508 SS PLN`. `in zinc plated steel` and `in A2 stainless` give inches too.
3. **"Coarse" or "fine" gives a lag, wood or self-drilling screw a machine thread.**
   - Input: `HEX LAG SCREW 3/8 x 4 COARSE THREAD STL ZP` and `HEX LAG SCREW 3/8-7 x 4 STL ZP`.
   - Right: line 1's spacing is unknown, so they're possible matches. A 3/8 lag screw has 7 turns to the inch. README.md keeps a house rule from giving these screws a standard spacing, since they have threads of their own.
   - Seen: line 1 is a fully known **3/8-16**, and both are "No match". `#8 x 1-1/4 FLAT PHIL WOOD SCREW COARSE THREAD STL ZP` is #8-32, and `HWH #10 x 1 SELF DRILLING FINE THREAD STL ZP` is #10-32.
4. **A brass finish is taken for solid brass.**
   - Input: `PPH 1/4-20 x 1, finish: brass` and `PPH 1/4-20 x 1 STL BRASS PLATED`.
   - Right: line 1 has a brass finish and no material, as with `brass finish`, so they're possible matches.
   - Seen: its material is brass, its finish is unknown, and both are "No match". `BRASS PLTD` and `BRS PLATED` are read as solid brass too. Under a rule that brass is plain, line 1 is grouped with `PPH 1/4-20 x 1 BRASS PLN`.
5. **A length before a gauge thread is taken for the diameter.**
   - Input: `1/2" x 10-32 PPH STL ZP` and `PPH 10-32 x 1/2 STL ZP`.
   - Right: #10-32 x 1/2, or unread and so a possible match, as `1" x 1/4-20` is. The length is the larger measure and has its unit, so README.md's exception doesn't cover it.
   - Seen: line 1 is 1/2 in across and **10 in** long, with only the 32 highlighted, and both are "No match". `3/4" x 8-32` and `3/8" x 4-40` go the same way.

### For the owner to decide

These follow from README.md, or could be wanted, but could hurt a buyer. I saw each one.

- **Another measure can become the length, and join a group.** `M6x1, allen 5mm, socket head, SS PLN` is grouped with M6 x 5. `SHCS 1/4-20 x 1 - 3/16 ALLEN SS PLN` is grouped with 1-3/16 in screws, and `HHCS 1/2-13 x 3 - 1/2" THREAD GR5 ZP` with 3-1/2 in bolts.
- **A guessed size can rule out the true match, with nothing highlighted.** `SHCS,M6X1,20MM,SS,PLN` has a pitch of 1.2 and no length. `A325 1 3/4-10 x 3` is 1-3/4 in across, though 10 is the standard spacing for 3/4. `HHCS 3/8 x 16` is no match for 3/8-24 x 16. In `PPH 4.8 x 19mm SMS ZP`, the diameter is read as class 4.8 steel.
- **Ignoring another word for "plated" lets a rule assume plain.** With PLT ignored and "Stainless steel is plain", `HHCS 1/4-20 x 1 SS PLT` is grouped with plain bolts. Filling in makes it plain too.
- **Filling in can end a match.** Let every line be coarse, but supplier A's zinc lines fine. Fill in A's `HHCS M8 x 20 8.8` from B's `HHCS M8 x 20 8.8 ZP`, and save. Its assumed pitch goes from 1.25 to 1, and both become "No match".
- **A match's "Line 2" link drops what was typed or filled in,** without asking. On a phone it's just above the Fill in button.
- **The exports don't paste back as they were.** From the groups' file, the page picks the uniform description's column, so assumed values come back as stated and unmarked. From either file, code `007` comes back as `'007`.
- **A quoted cell of two lines, in a list of one column, becomes two stock lines,** with no warning but the highlighted quotes.
- **Lists with few duplicates slow down quickly.** With every line a different part, each change took 2 to 3 seconds for 10,000 lines, and 15 to 19 seconds for 20,000.

## 2027-01-08, second review, at 91ff13c

I looked where the first review didn't, all on the built page in Chromium. I tried about 200 more wordings, with tolerance classes, feet, Whitworth sizes and decimal commas, some after teaching their leftover words. I also tried about 25 kinds of spreadsheet, 10,000 rows of 62 columns, the file of terms, full storage, a dialog left open while another tab clears the list, double clicks, and 1,500 random clicks and edits. Nothing panicked, and I saw no proved rule fail. One bug is in pasting, and five are misreadings. I didn't try the first review's bugs again, and the code hasn't changed since.

### Bugs, worst first

Each was seen by pasting its lines with no terms or house rules.

1. **A ditto mark in one row loses another row's quantity, with no warning.**
   - Input, with commas or with tabs:
     ```
     Supplier,Description,Notes,Qty
     Acme,HHCS 1/4-20 x 1 SS PLN,"rush
     order",100
     ",HHCS 1/4-20 x 1 SS PLN,,50
     ```
   - Right: two lines, in a group of 150 pieces, as there are with `Acme` for the ditto mark. Failing that, README.md says that the dialog warns wherever quotes "leave a row short".
   - Seen: no warning, and three lines. Line 1 has lost its 100, and the group has "50 pcs, and 1 line with no quantity". Line 2 is made up, with the description `100` and the supplier `order"`.
2. **A decimal comma after "pitch" gives a wrong pitch and invents a length.**
   - Input: `Hex bolt M8, pitch 1,25 mm, 8.8 zinc`, `HHCS M8x1x25 8.8 ZP` and `HHCS M8x1.25x30 8.8 ZP`.
   - Right: line 1 is M8-1.25 with no length, as it is with `1.25`, so it's a possible match for line 3 alone. README.md takes a comma inside a metric size for a decimal point, and `P1,25` is read so.
   - Seen: it's a fully known **M8-1 x 25 mm** with nothing highlighted, and is grouped with line 2. Line 3 is "No match".
   - Likewise, `HHCS M10 x 40 pitch 1,25 8.8 ZP` is M10-1, and `Pan head screw 3,5 mm x 16 mm steel zinc` is an **M5**. Each has digits highlighted, but is "No match" for its twin.
3. **A W is passed over wherever it stands, so different parts are grouped.**
   - Input: `HEX BOLT W3/8-16 x 1 STL ZP` and `HHCS 3/8-16 x 1 STL ZP`. Also `HHCS M8x1.25x20 8.8 ZP W/W` and `HHCS M8x1.25x20 8.8 ZP`.
   - Right: the W is a leftover word, which holds each pair at "possible", as `BSW` and `W/WASHER` do. W3/8 is a Whitworth thread, and W/W is "with washer". The dictionary lists only `W/`.
   - Seen: each pair is a group, with nothing highlighted. `HEX BOLT W1/2 x 2" COARSE STL ZP` is grouped with 1/2-13, though W1/2 has 12 turns to the inch.
4. **The L that labels a length turns 316 into 316L.**
   - Input: `HEX BOLT M8x1.25 SS316 L=30mm PLN`, `HHCS M8x1.25x30 316 PLN` and `HHCS M8x1.25x30 316L PLN`.
   - Right: line 1 is 316 and 30 mm long. It's at least a possible match for line 2, with the L left over as it is in `SS304 L=30mm`.
   - Seen: it's **316L** with nothing highlighted, and is grouped with line 3. Line 2 is "No match". A comma doesn't help, as in `SS 316, L 30 mm`.
5. **A thread class before a length turns steel into stainless, and cuts the length.**
   - Input: `HHCS 1/2-13 UNC-2A 2-1/2" LG STL ZP` and `HHCS 1/2-13 x 2-1/2 STL ZP`.
   - Right: steel, 2-1/2 in long, with 2A left over, so they're possible matches. That's how `UNC-2A 3-1/2" LG` is read.
   - Seen: line 1 is **18-8 stainless** and **1/2 in** long, with only a 2 highlighted, and both are "No match". `UNC-2A 4" LG` is 316 stainless, with no length. Teaching the page to ignore 2A mends neither.
6. **A length in feet and inches, or in meters, gets a wrong value.**
   - Input: `HHCS 1/2-13 x 1'-6" A307 HDG` and `HHCS 1/2-13 x 18 A307 HDG`. Also `HHCS M12x1.75 x 1 m 8.8 ZP` and `HHCS M12x1.75x1000 8.8 ZP`.
   - Right: 18 in and 1,000 mm, or else unread and so possible matches, as `x 1'` and `x 10cm` are.
   - Seen: **6 in** and **1 mm**. The feet and the m are highlighted, but all four lines are "No match". `1 ft 6 in` is 6 in too.

### For the owner to decide

These follow from README.md, or could be wanted, but could hurt a buyer. I saw each one.

- **Mending a row that the paste dialog warns of can undo the buyer's choice of columns.** Under `Pack Qty,Order Qty,Description`, I chose Order Qty, and then removed the comma that gave one row too many cells. The choice went back to Pack Qty, and the total was 150 in place of 7,000. The preview shows the change, but has no headings.
- **Other columns can change what a line means, and are left out with no warning.** With `LEFT HAND` under "Description 2", a line is grouped with right-hand bolts. With a column of units, 5 boxes count as 5 pieces.
- **Pasting a list twice doubles its totals,** with no warning.
- **A comma in one heading makes a semicolon file split at commas,** as in `Description;Price, EUR;Qty`. The buyer can choose semicolons, but the warning is only about quantities.
- **A word about something else can describe the bolt, and join a group.** `STEEL ZINC W/ SS CAP` is stainless, and `BOLT HEX + WASHER` has a hex washer head. `serrated: no, 10-32 x 1` is serrated, with nothing highlighted.
- **A finish that's half understood rules out its twin.** `YEL ZINC` is zinc with YEL left over, and is "No match" for `YELLOW ZINC`.
- **An impossible size is taken with nothing highlighted.** `M20 x 80 x 4.6` has its class for a pitch, and `#8 x 25` is 25 inches long.
