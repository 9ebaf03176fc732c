# Fastener Description Decoder

A web page that turns cryptic bolt and screw descriptions into comparable attributes, and shows a buyer which differently worded stock lines are the same part. It has no server, and keeps your lines and terms in your browser.

    stet run --watch                  # serves the page, and needs Node 22.15 or later
    stet prove --thorough
    stet test --thorough --scripts    # some tests need Chromium
    stet release                      # writes the site to site/dist

It's written in Stet, whose pages are experimental. It has only been tried in Chromium.

## Using it

The page opens on a sample list, which your first paste replaces.

1. **Paste lines** takes a description on each line, a spreadsheet's columns, or a CSV file. Suppliers, stock codes and quantities are optional.
2. **Stock lines** colors each description by what was read from it. Click a line's number to see every stage's reasoning and a drawing, or to correct it. **Decoder** does the same for anything that you type.
3. **Click a yellow word** to say what it means, or to ignore it. **Dictionary** ranks those words, and lets you change any term, and save or load your own.
4. **Same parts** has the orders that could be combined. **Possible matches** says what to confirm about the others.
5. **Export** writes the uniform descriptions, or the groups, as CSV.

Undo goes back 20 changes, until the page is reloaded or another tab saves. Ten thousand lines took about a second to decode and match, and that's done again after each change. The page says so if the browser has no room to save.

## The rules

- **Inch and metric threads never match,** however close their sizes.
- **Equal fractions and decimals match exactly.** 5/16 is .3125 and isn't .313. #10 is .190. A number that needs more than seven decimal places, such as 1/3, is left unread.
- **A missing attribute is unknown.** A line without its diameter, thread spacing, length, head, material or finish can only be a possible match, even with a line that has the same gap.

Some numbers could be read in two ways.

- **18/8 is the stainless grade wherever it stands,** and never a size or a piece of one. In a mixed number the fraction is less than one, so `x 1 18/10` is one inch long, with 18/10 left over. `x 5/4` and `x 13/2` are lengths.
  - Other grades that are numbers, such as 304, 18-8, 8.8, 18/10 and 18/12, are sizes only where a sign makes them so, as in `x 304`, `length 304` or `304 mm`.
  - Any other number that the dictionary lacks can be taken for a size until it's taught as a material or a grade, as in `6061 1/2" long`. Teach a whole number under 100 with its word, as in `Alloy 20`.
- **A gauge thread may have a slash.** Where the diameter stands, a gauge, a slash and that gauge's standard coarse or fine spacing are that thread, with or without `#`, `No.` or an inch mark. So `8/32` is #8-32, and the stages say why.
  - It stays a fraction as a length, in a mixed number, and where a dash and a spacing follow it, so `8/32-20` is 1/4-20. Other fractions, such as `5/32`, are always fractions.
  - The standard spacings run from #0 to #12. A diameter that really is `6/32` or `1/64` of an inch needs its spacing after a dash, or a decimal.
  - After a dash, an inch mark is passed over only before an x. So `8-32" x 1/2"` is #8-32, but `#10-24"` is 24 inches long.
- **A type number never joins a fraction across a space.** That's a whole number straight after Type, Grade or GR, or one that hangs by a dash on the end of a code. So `Type 1 3/4-10` and `A325-1 3/4-10` are 3/4 in across, and the 1 is left over unless the dictionary knows it.
  - The text can't always settle this. `A325 1 3/4-5`, `Type 1-3/4-5`, `Class 1 3/4-5` and `marine grade, 1 3/4-5` are all 1-3/4 in across, and `A325-1 3/4-5` never is.
  - A code has a digit in it or is a single letter, so `HHCS-1 3/4-5` is 1-3/4 too.
  - The dictionary ignores punctuation, so teaching it `A325-1` would also take the 1 from `A325 1 3/4-5`. Teach `Type 1`, or the leftover `1`.

The brief leaves these open. The owner has confirmed that no finish or coarse thread is assumed, that a leftover word or a detail on only one line holds a pair at "possible", and which grades are the same. The rest was decided here.

- **Nothing is assumed by custom.** `HHCS 1/4-20 x 1 SS`, the brief's own example, names no finish, so it's a possible match for its spelled-out twin. If your stainless is always plain, add that to `SS` and `STAINLESS` in the dictionary. Likewise `M8 x 20` has no spacing until it says `1.25` or `coarse`.
- **A leftover or contradictory word holds a line at "possible",** since it might be what sets the part apart.
- **Grade, drive and features count once either line gives them.** Grade 5 isn't grade 8, and is only possibly "steel". Lines whose features differ, such as a full thread and a partial one, are at most possible matches.
- **18-8, 304 and A2 are one grade,** and 316 and A4 are another.
- **Numbers are read by context, or not at all.** `1-64` is gauge #1 and `1-8` is one inch. `4 x 40` could be #4-40 or M4, and `11/2` could be 1-1/2, so both are left over.
- **A length may be in either unit,** and converts exactly, so `1/4-20 x 25.4 mm` is `1/4-20 x 1`.
- **A line with no attribute at all** is "Not recognized", and matches nothing.
- **The built-in dictionary follows catalogs** in treating a hex bolt as a hex cap screw.

## What's proved

These hold for every input. They're about numbers and attributes once they've been read from the text.

- Two fractions give the same size just when they're worth the same, and none is rounded. Decimals are read as fractions. Lengths in inches and millimeters are equal just at 25.4 to one.
- A part with an inch thread and one with a metric thread are always different.
- Two parts are identical just when all six attributes are known, everything is equal, and neither has a doubtful word. Only something that both state can make them different.
- The lines in a group are all identical, every two identical lines share a group, and no line is counted twice.
- Every possible match has an attribute or a word to confirm.
- Adding lines to the buyer's own list keeps those that were in it, and a refused edit changes nothing.

## What's only tested

- **Reading the text:** cutting it into words and digits, every stage, the dictionary, and pasted columns. The tests have examples, generated sizes and random jumbles. They put each built-in material and grade, and many type numbers, around a set of sizes, and try each standard gauge thread with a dash and a slash. The stages go by rules of thumb, so look over a group before you order.
- **What's reported:** each line's status, which is compared with a slow check of every pair, and the lists of possible matches, totals, uniform wording, drawings and exports.
- **The page:** pasting, teaching, editing, undo, two tabs at once, full or damaged storage, a phone's width, random use, and ten thousand lines.

## The code

In site/src, `parts/` has exact sizes and the rules for matching, `decoder/` has the stages, starting from decode.stet, and `stock/` has lists, import and export. None of those has vars or views. state.stet holds what's saved, and `views/` draws it.

The page uses Stet's look, data table, pagination, undo, uploads, icons, dialogs, toasts, tabs, menus and MultiSelect. It leaves out these parts, which might have fit.

- **The data table, for groups and the paste preview.** A group is a card with a drawing and its own list of possible matches, and the preview is a row of column pickers.
- **code_view's field, for pasting.** A pasted list has no syntax to color, and leftover words have to be buttons.
- **Panes, tooltips and shortcuts.** The layout stacks on a phone and has nothing to resize, the stages name each color, and there are few commands.
