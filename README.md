# Firing Notes to Kiln Program

Potters share firing schedules as prose, but a kiln's controller wants numbered segments, each with a rate, a temperature and a hold. This web page turns the one into the other. You paste a schedule and describe your kiln, and it gives you a card of the buttons to press, the curve to expect, and any compromises that it made to fit your controller.

The page has no server, and it keeps what you enter in your browser. It hasn't been tried on a real kiln, and it can misread notes without warning you. So check the card against your notes, and read the [known limits](#known-limits) before you fire.

## Starting the page

The page is written in Stet, whose pages are experimental. With Stet and Node 22.15 or later installed, run this in the project's folder, and open the address that it prints:

    stet run --watch

## From notes to a card

1. **Paste your notes.** Sentences, shorthand and tables all work, in any mix of °C, °F and cones. Each part is colored as it's read, and guesses and doubts are listed under the notes.
2. **Describe your kiln.** Enter how fast it heats and cools, and any limit on how hot it may be set.
3. **Describe your controller.** Choose its scale, its buttons, its number of segments, and how many of its programs you can spare.
4. **Lock the holds that matter.** A locked, or *protected*, hold keeps its temperature and its minutes when the controller runs short of segments. Clicking a lock writes `[protected]` or `[flexible]` into the notes.
5. **Check the result.** Look at the curve, at where the kiln would lag, and at the compromises. *Step by step* shows the work of each stage.
6. **Open *Entry card*.** Print it, or press *Key it in* to go through it one prompt at a time. Any words that the page is unsure of are *marked*, which means that the card lists them as needing a look.

### An example

The page first opens with a sample studio kiln, no limit, and one program of 8 segments on a number pad in °C. Leave those as they are, press *Clear*, and paste these notes:

    100C/hr to 600C. Fire to 2350F in 5 hours, hold 10 min. Cool fast to 1100C, hold 3 hours. Lower the heat by 90F at 100F/hr and hold three-quarters of an hour.

Now open *Entry card*. It's headed "To 1287°C, about 16 h 50 min in all", nothing is marked, and it has you key in four segments:

| Segment | Rate (°C/h) | Temperature (°C) | Hold (hours.minutes) |
|-|-|-|-|
| 1 | 100 | 600 | 0.00 |
| 2 | 137 | 1287 | 0.10 |
| 3 | 9999 | 1100 | 3.00 |
| 4 | 56 | 1050 | 0.45 |

The peak of 2350°F is 1287.8°C, which is rounded down so that the kiln never goes above it. The 5 hours to get there become 137°C/h, and 9999 means full speed. A drop of 90°F is one of 50°C, and 100°F/h is 56°C/h. All three holds are protected, since they come at the peak or after it.

## What is proved, and what is only tested

Once the page has read your notes as steps, these things are proved for every schedule, kiln and controller:

- No segment is hotter than the hottest step, or than your kiln's limit.
- Each protected hold keeps its exact minutes, and its temperature to within a degree. If it can't, you get no program.
- A program never has more segments than your controller does.
- Temperatures and rates are each converted correctly between °C and °F, to a whole degree.
- A return to the peak, a hold straight after another, and a hold of over an hour at the peak always get a warning.

**It isn't proved that your notes are understood.** Finding the numbers, and telling a rate from a temperature or a hold, are only tested. So the peak and the holds above are the ones that the page read. The predicted curve, the choice of compromises and all that the page draws are only tested too. The [full list of what's proved](#the-rules-that-are-proved) and of [what's only tested](#whats-only-tested) is at the end.

The sample kilns and schedules are made up, and the card's prompts follow a common style and not one make. The cone temperatures were entered without Orton's chart to hand, so check the one that you use.

## Known limits

Unless it says otherwise, each of these passes with no warning on the card, if it doesn't happen to make a [risky step](#risky-steps).

- **A remark or a refusal can be run.** "Skip the 10 minute soak", "Alternatively, hold at 1050C for 4 hours" and "No need to go fast to 1000C" are steps. So is "Do not reheat to 1200C" with a line break after "not" or "reheat". Straight after the climb, such a step can raise the peak.
- **A hold can go to the step before,** as in "Hold 30 min, at 1100C" and "Growth hold: 45 min. Growth temperature: 1100C". After cooling, "Hold the peak for 10 minutes" stays where the kiln is.
- **A wait of 12 hours or less can be a hold,** as in "Wait 8 hours. Open the kiln."
- **"Hold at 1100C, 1050C and 1000C for 1 hour each"** holds at just one of them.
- **A rate can go to the wrong step.** In "Cool to 1100C. At 50C/hr, cool to 1000C", it goes to the first. "Continue at the same rate" is full speed.
- **Some rates are misread.** "10 degrees every half hour" and "250 degrees every 2 hours" make one drop and then full speed, or give a wrong rate and a hold. "3°C min⁻¹" and "50C/day" are degrees an hour, and "2 minutes per degree" is a hold.
- **"Repeating three times" and "Do this three times"** run the round once.
- **In a table,** "Time" beside a rate is the hold even if it's the climb's. Under "Hold (min)", 10:00 is 10 hours. Under a plain "Hold", 2.75 is 3 h 15 min, and 0.25 is 25 minutes.
- **A heading with only spaces between its labels isn't followed,** unless it names a rate, a temperature and a hold. Under `From (°C)  To (°C)  Time (h)`, the row `600  1280  4` is 600°C/h with a hold of 4 minutes. To mend it, put bars between the cells, as in `From (°C) | To (°C) | Time (h)` and `600 | 1280 | 4`.
- **A whole step in one cell is left out** under a label such as "Ramp" or "°C". Under `Step | Ramp | Hold`, the row `1 | 100C/hr to 600C | 0` gives no step, and its numbers are listed under the notes as left out. To mend it, take away the heading.
- **Under "Time at temp (s)",** seconds are read as minutes. Give each hold in minutes, with "min" after it.
- **Holds can run together** once the limit lowers a step or fitting drops a dip. Only the lowering or the dip is listed.
- **Ctrl+Z after clicking a lock** can put notes that you had pasted over on the end of the new ones.
- **Remove can take away the wrong range** of your kiln's rates, if a new top is still being typed.
- **Saved entries that have been damaged** are reset, and the limit with them.

---

The rest is for reference. It gives the rules for [making the program](#how-the-program-is-made) and for [reading the notes](#how-the-notes-are-read), then [what's proved](#the-rules-that-are-proved) and [what's only tested](#whats-only-tested), and last a guide to [the code](#the-code).

## How the program is made

- **A firing starts at 20°C.** The prediction assumes that the controller waits for the kiln before timing a hold.
- **Temperatures go from 20°C to 1400°C,** holds up to 99 h 59 min, notes up to 60 steps and controllers up to four programs of 32 segments.
- **A fraction of a degree in the notes' temperatures is dropped.** Rates and times go to the nearest whole degree an hour and minute.
- **A protected temperature gets the nearest whole degree** in the controller's scale, unless that's above the peak, when it's rounded down.
- **Holds from the notes' own peak onward are protected,** whatever the kiln's limit, until the potter says otherwise.
- **A move with no rate runs at full speed.** So does one whose rate is too high to key in, which is listed as a compromise.
- **A timed ramp is listed as a compromise** if its nearest whole rate is more than a tenth off its time. So is one that has no distance to go, as when both its ends are at the limit or a row goes from 1100 to 1100. That one takes no time, and is no hold.
- **A rate that the kiln can't manage is left as written,** and the lag is shown. The kiln's rates do decide which compromises are made.
- **If the protected holds can't all fit, there's no program,** and the page says how many segments they need. Each protected hold takes one, and so does each other visit to the peak. At the peak, a flexible hold is never dropped and can't share a protected one's segment, so it can cause a refusal. Nor can holds that add up to more than 99 h 59 min share one.
- **Holds that end up next to each other at one temperature run together,** even protected ones. That happens when the limit lowers a step, or when fitting drops a dip between them, which is listed as a compromise with its lost ring.
- **If fitting drops the ending,** *Step by step* says so under Fit's table.
- **A button that replaces the notes or takes away measured rates offers Undo** for ten seconds, and so does Undo itself.

### The kiln's limit

*Your kiln* has a saved *limit*, which begins blank. Blank means none. It's typed in whole degrees of the controller's scale, from 600°C to 1400°C, or 1112°F to 2552°F. Anything else is turned down, and the old limit stays. It's kept as typed, and in the other scale it shows, and counts, as the hottest whole degree that isn't above it. *Start from* and Undo leave it alone.

- **Each step that would be set above the limit goes to the limit,** before merging and fitting, and the limit is then the peak. The step keeps its rate and its hold. A timed ramp to or from it keeps its time, and so gets a new rate. All other steps keep their temperatures, even one that's written as a change.
- **Each lowered step is listed as a compromise,** with both temperatures, and *Step by step* shows it under Lower. The curve's "As written" line still goes as high as the notes do.
- **A protected hold keeps its temperature.** If the limit would take it down by a degree or more, there's no program, however many can be spared, and the page names the hold. Once it's unlocked, it's lowered like any other step, with all its minutes. A hold at the notes' peak begins locked, so this is common.

Some things follow that you might not expect:

- Every step at the limit is a visit to the peak, which fitting never drops. A lowered step also shortens the fall after it. So a limit can change the cuts, or cause a refusal.
- It's the step's whole degree on the controller that counts. In °C, 2301°F is set as 1261°C, which is above a limit of 2301°F, so it's listed as lowered to 1260°C, unless it's the notes' peak and is rounded down already. That's less than a degree, so it's done even to a protected hold.
- Nothing is added to make up for the lost heat, so the glaze may not melt as it would have.

### Several programs

A firing can be spread over up to four programs, each with the controller's number of segments. Each next one is *linked*, so that the controller goes straight on, or is started *by hand*. The settings begin as one program, by hand. A schedule that fits in one program always gets just one.

- **Linked,** the firing is fitted or refused as for one controller with all those segments. Each program is then filled in turn.
- **By hand,** the kiln is off between programs, so each later one begins with a *fall*. That's a segment, after merging, that cools at full speed, or no slower than the kiln does all the way down. Its *window* is the time that the kiln takes to get down, to the nearest minute, and is at least 10 minutes. The schedule's last segment is no fall if it has no hold.
- **Each program by hand is fitted by itself.** Its fall is kept as it is, and the segment before that fall is never dropped, so both count with the protected holds and the visits to the peak. The schedule is refused only if no way to cut it has room for all of those.
- **The cuts** are those that lose the fewest segments, then use the fewest programs, then have the longest shortest window, and then come latest, beginning with the first.
- **Whenever segments are lost or the schedule is refused,** the page gives the fewest programs that would run it whole, linked and by hand, or says that four wouldn't.
- **Segments count from 1 in each program,** and times run on from the first Start. The curve marks each join.
- **The entry card** has a part for each program, to be keyed in before starting. Between two parts it says to link them, or gives the hand-over: when and at what temperature the program ends, the temperature by which to start the next, and the window.

Some things follow that you might not expect:

- Falls and windows go by the kiln's rates as the curve does, in whole degrees of the controller's scale. So a rate within a degree an hour of the kiln's may be a fall in one scale and not in the other. A window is only as good as the cooling rates that were entered.
- Only the schedule's own last segment needs a hold to be a fall. If all that follows a fall is lost, the last program can be just that fall, with no hold.
- In *Step by step*, Merge and Lag list each segment under the program that it ends up in. That's before fitting, so a program can show more segments there than it will have.
- The programs are numbered from 1, whichever of the controller's they're keyed into.
- *From the peak* still counts the curve's hours from the peak.

## How the notes are read

Any temperature or time that's left out is marked in the notes and listed on the entry card. The list under the notes stops at 12 remarks, and words that are in doubt for two reasons are listed twice. Only English is read. The reader goes by lists of words, so a wording that isn't given here may be missed.

- A range gives its lower end. "Hold 20 or 30 min" is a range.
- Advice, such as "never go above 1300", and "repeat" are pointed out and not followed.
- There's a warning if a step says to heat but its target is cooler than the last, or says to cool but it's hotter.
- Cooling to room temperature with no rate ends the firing, even if it has an estimate. If the notes go on, as for a second firing, it's a step, with a warning.

### Risky steps

Words can't always tell a remark from an order, so "Last time I went to 1300C" is read as a step. These are kept, and marked whatever their wording:

- **A return to the peak** is a step that starts more than 50°F below the hottest step before it, and ends within 50°F of that or hotter.
- **A doubled hold** comes straight after another, within a degree of its temperature. A step that stays within that degree doesn't part them.
- **A long hold at the peak** is one of more than an hour, within a degree of the notes' peak, in prose or a table.
- **A very long hold** is one of more than 12 hours, anywhere. That goes by each hold as it's written, so two of 8 hours at one temperature are only marked as doubled, and the range "10-14 hours" isn't marked for its length.

A degree here is up to 1°C, in either scale. They go by the steps as written, before any limit or fitting.

### Scales

- A number's own scale wins. One with no scale has the one that was named last, or else the first that's named. If there's none, the notes are Fahrenheit if they go above 1400, and otherwise Celsius, with a warning.
- °F, °C, Fahrenheit and Celsius name a scale wherever they stand, except after "not". A lone F or C names one only after a number or in a heading. The scale of a number that's left out counts only if it's the first that's named.
- A temperature that takes its scale from a rate or a change is marked, if the last temperature to name a scale named the other. So "150C/hr to 1280C. Cool at 200F/hr to 1100" goes to 1100°F, with a warning. The same goes for a column that takes the rates' scale, but not if the notes have since stated that scale.
- There's a warning if one sentence names both scales away from a number. There's also one if the notes state a scale, a number then has the other, and a later temperature has none.

### Amounts in both scales

- A *restatement* gives the same rate or temperature in the other scale, in round or square brackets, as in "1100C (2012F)" or "1100 (2012F)". It changes neither the scale nor the program, and doesn't count as left out.
- In "270°F (150°C) per hour" or "270°F/150°C per hour", the first number is the rate and the second restates it. The "per hour" can follow either or both, and a cell in a rate's column needs none.
- If the second rate differs from the first by more than a tenth, compared as rates, the first is used and the second is marked as needing a look.
- "To 1280C (150C/hr)" and "150C/hr (1280C)" are steps, and "150/300/10" is a row. With "per hour" on just one number, the two are one rate only if one converts to the other, or the other number is below 1000 and its scale or its place shows it to be a rate.
- The brackets have to follow their number on its line, and hold only the amount. Restate a range whole, as in "1050-1100C (1922-2012F)".

### Tables

- A row is a rate, a temperature and a hold, and may be numbered. Where a heading names the rate (or ramp), the temperature and the hold, rows follow its order. A heading lasts until the next one.
- Where bars or tabs divide the cells, rows follow the heading whatever it names, even with just two columns. Where it doesn't settle a number's use, the number is left out and marked.
  - "To" is the target. "From", "Seg" and "Step" never give a rate, a target or a hold. A "From" gives no step, and is marked if it isn't the last step's temperature, or at first a warm room's.
  - With no rate column, "Time" or "Duration" is the ramp's time, if there's a "From" or a hold column.
  - Beside a rate column, "Time" is the hold unless there's a hold column, and "Duration" is left out and marked. So is a time of something else, such as "Elapsed time".
- In a run of numbers with only commas between, such as "2,150,1280,10", every comma divides two cells. A unit ends the run, so the row "1,7 min,900,150" begins with 1.7 minutes.
- A heading's scale goes for its column, and (F) and (C) count there. A column with none takes the other's, except that a scale which is stated in prose counts first for the temperatures.
- A ramp's column can be in degrees a minute, or a time. A bare time with no unit there is minutes. It can't be in seconds: between bars or tabs, a time under "Ramp (mm:ss)" is left out and marked, and otherwise it's read as hours and minutes. Units can be on the heading's second line.
- A heading is one line of labels with no temperature in it, and not a sentence. Without bars or tabs, it has at most 200 words and signs, and gives only its units unless it names all three columns.
- Blank cells and columns of comments work only if bars or tabs give the row as many cells as the heading, counting any tabs that it begins with. A number in a spare column is left out. A line that doesn't fit the heading is read as prose. But if it's in cells, and that would use a number as the heading rules out, the whole line is left out and marked.

### Where a hold is

- A hold with no temperature is at the last step's. But if a temperature has been left out since that step, the hold is left out too, and marked as needing a look. So it is if its own temperature is left out later in the sentence, as in "hold 3 hours, ideally near 1050".
- A hold's temperature can come after it, as in "hold 3 hours around 1100C", "hold 3 hours (1100C)" or "hold 3 hours once it reaches 1100". So it can in "hold 3 hours on the way down, at 1100C", or on the way up. Otherwise, with just a comma or a dash between, there's a warning. After "then", "and", "before" or a word for moving, a temperature is the next step's. "Return" or "back to" with no number is a move to nowhere, so a hold after it is left out and marked.
- A bare number counts as a temperature that's left out if a kiln could be set to it, so "load 24 pots" can cost the next hold. Within a step's own sentence, "never above 1300" and "or 1050C" don't cost its hold.
- A cone that isn't a target is left out, unless it's within 50°F of a temperature in its sentence or of the last step, or it's a title's and the peak is that close.
- Opening the vents or peepholes to cool or drop to a temperature is a step. "Open the lid to cool to 1100" and "open the vents to drop 50 degrees" are advice.
- "Hold at 1100C for 2 hours and 30 minutes at 1050C" is two holds, since the hours already have a temperature in their sentence, and the minutes have "at" and their own. If "then" or another hold comes between the hours and the temperature before them, it isn't theirs, and there's one hold of 150 minutes at 1050°C.
- `[protected]` and `[flexible]` count only straight after a hold's time. Anywhere else, as in "hold 1 hour at 600 [protected]", a tag is left out and marked.

### How long a hold is

- A hold's own unit always wins. A colon, as in 1:30, means hours and minutes, unless the holds are said to be in seconds.
- A heading gives the unit of the bare holds under it, and a sentence such as "Holds are in hours" does the same for those after it. In hours alone, they're decimal, so 0.25 is 15 minutes and 1.30 is 78. In minutes alone, they're minutes.
- Otherwise a bare hold with one decimal place or a fraction, such as 1.5 or 1½, is hours, and is marked unless it's zero. So is a range with such a part at either end: "hold 1.5-2" is 90 minutes and "hold 1-1.5" is 60. 1.30 is 90 minutes, and any other bare number is minutes, so "hold 1-2" is 1 minute.
- A bare number above 600 after "hold" is a temperature if a time follows, as in "hold 1100, 2 hours". Otherwise it's minutes, with a warning.
- A hold in seconds, days or weeks is left out and marked. That goes for any but zero under "Hold (s)" or "Hold (mm:ss)", or after "Holds are in seconds", even with a colon.
- So is one whose unit stands apart from its number, as in "2 or so hours", and "10:00 min", which may be minutes and seconds. A time with no number, as in "for a few hours", is marked if its sentence has no other.
- A hold's hours, a comma and fewer than 60 minutes add up, if the minutes end their sentence or line, or "then" is the next word. In "hold 1 hour, 30 minutes for small pots", they're left out and marked. After a ramp's hours or an estimate's, as in "to 600C in 4 hours, 10 min", they're the hold.
- A time can be in words, with hyphens or a line break, as in "two-and-a-half hours", "a third of an hour" and "two hours thirty". A hold or a ramp's time is marked if a number or a fraction in words stands beside it in its sentence and wasn't counted, as in "an hour and half" or "an hour or two".

### Waits

- A time to wait, sit or rest that has no temperature of its own is no hold if it follows switching off, with no move to a temperature between, or if its sentence goes on to open or unload the kiln. It's left out and pointed to. "Hold" and "soak" still mean a hold.
- In "cool to 1100 and rest 3 hours before opening", the rest has its own temperature, so it's a hold, with a warning. So is a time to stay or keep, unless it's to keep the kiln closed. "Wait 24 hours. Open the kiln." is a hold, since those are two sentences, and so is "soak the pots in vinegar for 24 hours".

### Ramp times and speeds

- "Fast" and "naturally" are speeds, but "slowly" and an estimate aren't.
- A speed that comes after a temperature in its sentence, with no other after it, is that step's. If the step already has a speed or a hold, it's left out and marked, as the time in "150C/hr to 1280 in 8 hours" is. It only passes to the next step after "then" or a word for moving, or if the next line begins with "to".
- A speed by itself is for the step before, if that has no speed or hold, and otherwise for the next. One that's followed by "Temp:" is for the next, unless the last temperature had that label too.
- A time is a ramp's after "over", "in", "within", "across", "take" or "ramp time", even with words such as "the next" or "a period of" between. So is one that leads into a move, as in "a 3 hour cool to 1000" or "3 hours from 1100 to 1000".
- "Hold for over 3 hours" is a hold of 3 hours. In "1280 10 min cool to 1100" and "after 10 min cool to 1100", the time is a hold too.
- A ramp's time in a sentence with no temperature, such as "Ramp: over 2 hours" on a line of its own, is left out and marked.

### Estimates

- A time is an estimate if it's a "total", or what something "takes", or if it's "about", "around", "roughly" or "approximately" so long with no word that makes it a hold or a ramp. Such words are hold, soak, rest, leave and the like, for, in, over and within, the order "take 4 hours to 600", the "at" of "about 3 hours at 1100", and a table's heading. A word for holding doesn't count if it has a time of its own.
- What "the whole firing" takes, or "about 14 hours in all", is a total too.
- A total is no estimate, but a hold, if it's the only time of a word for holding, with no comma, bracket or dash between them. So "hold 3 hours total" is a hold, and "hold briefly, 9 hours total" and "total time with the holds: 9 hours" aren't. "Total hold time: 6 hours" is a hold too, with a warning if the holds before it come to half of that or more.
- An estimate is never a hold. If its step has no speed and it isn't a total, it's that step's ramp time. Otherwise it's left out. Either way it's marked as needing a look, it never passes to another step, and it costs no hold.
- An estimate's step is the one in its sentence. A sentence such as "This takes about 9 hours" or "The climb takes 9 hours" goes with the step before, unless a hold has come since. An estimate of cooling doesn't time a climb, nor the other way round.
- The words around an estimate, as in "(about 8 hours with a full load)", give no speed or step. A temperature among them is left out and marked, and costs no hold.
- A plain time, as in "1100C (3 hours)", is a hold.

### Other choices of time

- A bare number or a time that follows a hold's time and "or" is another choice, as in "hold 20 min, or 30 for large pots". The first is kept. The other is left out and marked, and costs no later hold. The same goes after a ramp's time or an estimate.
- A temperature of the other choice's own, as in "hold 3 hours, or 2 hours at 1120", is left out with it.
- The second time is another choice in "hold 2h-3h", "hold 2 hours (120 minutes)" and "hold 2 hours instead of 3 hours". Any other plain time after a step's hold is left out and marked too. It takes a word for holding, or "for", to add a second hold.
- A time of day, as in "by 6:30" or "6:30 pm", and an interval, as in "look every 30 min", are left out and marked.
- After "or", a number with degrees or a time of its own, as in "or 1100 for 3 hours", is a temperature, and so is the last in "hold 3 hours at 1100 or 1050".

### Limits and mentions

- A temperature after "than", "instead of" or "exceeding" is left out and marked. So is one after "max" or "limit", if its sentence already has a target, and whatever follows a word such as "shouldn't" or "cannot".
- In "to 1260C - 1280C" and "hold at 1050 to 1100", the second temperature is left out and marked, if it's up to 100 degrees hotter and has no speed of its own.
- The cones in "hold 20 min until cone 6 bends", "to 1200C to reach cone 6" and "to cone 6 or 1200C" aren't targets.
- A bare number that counts something else, as in "fire 30 pieces" or "increase the rate by 50", is left out and marked.

### Titles

- The first step is a title, as "Fire to cone 10" or "Peak temperature: 1280C" may be, if it has no speed or hold, the next step is no hotter and doesn't say to cool, and that or a later step comes within 50°F of it. A title is left out and marked, and costs no hold. Any other first step stays.
- The rest is read as if the title weren't there, so the next step may be a title too. Before a rise, such as "Preheat 200F", it's the rest's peak that has to come within 50°F.
- The rate in "At 100C/hr, heat to 600C" is its own sentence's. A hold that stands by itself after the first step is that step's, unless it's to candle, so "Fire to 1280C. Hold 2 hours." is never a title.
- A step says to cool if the last word for a direction in its sentence is one such as cool, drop, lower, down or "switch off".
- A speed that stands by itself after the first step could be the next step's, a lone "fast" could be about anything, and a sentence such as "Let it cool." could be about the next step. Then the first step is a title only if it's within a degree of the rest's peak.

### Numbering

- A number after "#" is only a label, as in "Hold #1 at 1100C", and isn't marked. That doesn't go for "cone #6", for a number with its unit, as in "#150C/h", or after the "# " that begins a Markdown heading.
- An hourly rate that begins a line and has two or more decimal places is marked, since it may begin with a list's number. "1.100C/h" is still read as 1°C/h.

### The first step

- The first step has no earlier one to change from, so "Preheat 200F" goes to 200°F. With "by", it moves from room temperature. So does a drop, which is then a mistake.
- A firing can set out from a *warm room*, which is up to 40°C or 104°F. In prose, a first "from" that's hotter gets a step of its own at full speed, which is marked.
- As the start of the first step, as in "0-600C", "0 to 600C" or "From 0F", zero in either scale means from cold. As a target, a rate or a later step's start, it's a mistake. So is any other start below 20°C, including 32°F.

### Changes

- "Lower 50 degrees" moves from the last step's temperature, even if another was left out since. Between a word such as lower, drop or raise and its amount, "the temperature", "the temp", "the kiln" and "it" make no difference. With "to", the number is a target.
- With "heat" or "the heat" before an amount, lower, reduce, decrease, drop and cut go down. A rise has to be plain. So the amount is left out and marked in "ease the heat by 100", "lose heat by 100", "heat to 1280, then back off by 100" and "turn the heat 100 degrees down".
- A change is rounded down to a whole degree of the last step's scale. The rest is carried to the next change, so nine drops of 10°F make 50°C.
- A change is at most 400 degrees. "Lower it 500 degrees" goes to 500, and "lower it 500" is left out.
- If a step has both, as in "drop 50 degrees to 1050", the target counts, and the change is left out and marked. So is an amount that counts from elsewhere, as in "100 degrees below the peak".
- A number with no "to" or "at" that takes the kiln from 600°C or more down to 400°C or less, as "+50C" does, is marked as needing a look.

## The rules that are proved

These hold for any notes, kiln and controller. They begin at the *phrases*, which are the parts that are colored in the notes, and end at the card's keys. Files are in site/src.

| From the phrases to the steps, unless a mistake stops the conversion | Claimed in |
|-|-|
| Each step's temperature, rate, ramp time and hold comes from a phrase, in that phrase's own scale if it has one. A step may also run at full speed, stay where the kiln is, or be timed by an estimate. | reading/notes.stet, reading/fidelity.stet |
| Each phrase that's read as a target, a rate, a ramp time or a hold is in some step, or is marked as needing a look. This doesn't cover room temperature, a hold that rounds to no minutes, "drop 50" or "from 600". | the same |
| Reading never rounds a temperature up. A change, such as "drop 50", converts as a rate does, and is met to within a degree. | the same, reading/changes.stet |
| A phrase that's read as going down by an amount never gives a temperature above the one that the kiln is at. Which way the words say to go is only tested. | reading/notes.stet |
| Each phrase that's read as a hold of more than 12 hours is marked as needing a look. | reading/notes.stet, reading/hazards.stet |
| Each return to the peak, doubled hold and long hold at the peak is marked as needing a look, whatever its wording. "Risky steps" above says what those are. That the mark is on the step's own words, and that no other step gets one, are only tested. | reading/notes.stet, reading/hazards.stet |
| A hold is protected or flexible as its tag says. With no tag, it's protected from the peak onward, and not before. | reading/notes.stet |

| From the steps to the program, which here means all of the programs, run in order | Claimed in |
|-|-|
| Protected holds keep their order, their exact minutes and, to within a degree, their temperature. The kiln can still stay there longer, if another hold at that temperature ends up next to one. | rules/promises.stet |
| No stage goes above the peak, which is the hottest step. The program comes within a degree of it, or of the kiln's limit if that's lower. | rules/promises.stet |
| A finished program never exceeds the controller's segment count, and has no rate above the fastest that its panel takes. There are never more programs than can be spared. | rules/conversion.stet, rules/promises.stet |
| Temperatures convert with the 32-degree shift and rates without it, to the nearest degree, apart from rounding down at the peak or the limit. | rules/scales.stet, rules/steps.stet |
| Before fitting, a timed ramp gets the nearest whole rate for its distance after any lowering, and at least 1. A step gets full speed just if it asks for it, no speed was found for it, its rate is too high to key in, or it's timed and has no distance or no time. | rules/segments.stet, rules/promises.stet |
| Merging doesn't change the firing: each degree at the same speed, and each minute of a hold at the same temperature, in the same order. | rules/merging.stet |
| A schedule that fits in one program after lowering and merging is left alone. Otherwise fitting removes no more segments than it must, and the rest keep their order, temperatures and holds. Only one that takes over a removed segment's ramp can change its speed. | rules/fitting.stet |
| A segment that fitting left alone runs at the speed of each climb or drop that was merged into it. | rules/promises.stet |
| Every segment that fitting changed or removed is in the list of compromises, and none that it left alone is listed as changed. | rules/compromises.stet |
| With one program, or linked ones, a schedule is refused just when its protected holds and visits to the peak need more segments than there are, or a protected hold is too hot for the limit. | rules/promises.stet, rules/needs.stet |
| A refusal has the first reason that applies: a protected hold is too hot for the limit, too many segments are needed, or the programs can't be started by hand. | rules/promises.stet |

| Where the kiln has a limit | Claimed in |
|-|-|
| No segment of any program is above the limit, whichever scale each is in. | firing.stet, rules/promises.stet |
| Before fitting, a step that would be set above the limit gets the hottest whole degree that isn't. It keeps its hold, and its rate unless it's a timed ramp. Every other step keeps its temperature. | rules/promises.stet, rules/limit.stet |
| The list of lowered steps has each one, with both its temperatures, and no other. | rules/promises.stet |
| If the limit would take a protected hold down by a degree or more, there's no program. | rules/promises.stet, rules/limit.stet |
| A limit at or above the peak lowers no step, and gives the same programs as no limit. | rules/conversion.stet, rules/promises.stet |
| What's typed is taken as a limit just if it's a whole number in the range. That the old limit stays, and that it's saved, are only tested. | rules/limit.stet |

| Where there are several programs | Claimed in |
|-|-|
| The segments that the curve is predicted from are those of the programs, one after another, with none lost or doubled. | rules/conversion.stet |
| Linked programs keep as many segments as they have room for, and all but the last are full. | rules/promises.stet |
| By hand, each later program begins with a fall, just as it was merged. The one before ends with the segment before that fall, at its own temperature and with its own hold. Looking up the kiln's cooling rate, and working out a window's minutes, are only tested. | the same, rules/falls.stet |
| By hand, no other way to cut the firing is better, by the order given above, and a schedule is refused just when there's no way, or a protected hold is too hot for the limit. | rules/promises.stet, rules/cutting.stet |
| The programs that are advised are the fewest that have room for every segment, linked and by hand. None is advised just if four wouldn't do. | rules/whole_run.stet |

| The whole way | Claimed in |
|-|-|
| No segment is hotter than the hottest temperature that was read in the notes. One with no scale of its own counts here in whichever scale makes it hotter. This doesn't cover notes that go up by an amount, as "raise 50" does, or that begin like "Preheat 200F". | firing.stet |
| The program gets to within a degree of the hottest target that has its own scale, or hotter, as far as the kiln's limit allows. | firing.stet |
| Each protected hold has a segment within a degree of its step's temperature, for the minutes that were read in the notes. | firing.stet |
| The card has each segment's rate, temperature and hold, under that segment's number and the controller's scale. No rate can be mistaken for the number that means full speed. On a number pad, the keys are at most four digits and Enter, and give the value beside them. | rules/card.stet |

No rule is left to a check at run time. The proofs don't show that the page always gives an answer: they'd allow it to stop with an error, or to call every schedule a mistake. Only tests show that good notes are accepted. The proofs take each panel's fastest rate and the room's temperature from the code's own tables.

## What's only tested

- Finding the phrases and their tags, reading their numbers, grouping and ordering them into steps, choosing the scale of a number that has none, and the cones' temperatures. That's nearly all of "How the notes are read". Generated notes check the following, each for a list of wordings and no others:
  - A table reads back as the steps that it was written from, and no number is used against its heading, even in a damaged row.
  - A hold stays with its own temperature, and has its exact minutes or is marked, however they're spelled. Seconds don't run as minutes.
  - An estimate, another choice, a label or the word "total" changes no hold. The other scale in brackets changes no step, and nor does naming the peak in a title.
  - A time is a ramp's or a hold's as its words say, and each step has its own speed.
  - A limit or the size of a change doesn't become a target unmarked, and an order to go down is followed or marked.
  - A switch of scale is marked, and whatever is left out is pointed to.
- That cooling to room temperature is kept when the firing goes on.
- The whole way from words to keys. Generated schedules are written in four styles and both scales, keyed into a model of a number pad, and compared with answers from the schoolbook formulas.
- That a run of changes doesn't drift. Each one is proved to carry its part of a degree, but handing that to the next is only tested.
- The speed of a segment that takes over another's ramp, beyond that it can be keyed in.
- Which compromises are chosen, and the holds, turns and minutes that each reports. They're picked one at a time by rules of thumb, and may not be the best set.
- That a step is listed as a compromise if its rate is too high to key in, or its ramp can't be given its time. The proofs alone would let such a ramp take any time.
- The figures in a hand-over, and which program a segment is said to be in. Generated schedules are keyed into several programs, and their cuts and windows are compared with a model of a kiln that cools a degree at a time.
- The whole way under a limit. Generated schedules get a limit near one of their steps, in either scale, and their keys, cuts and refusals are compared with the same models.
- That linked programs make the same compromises as one long program.
- The predicted curve and its lags. Its length is compared with a model that goes a degree at a time.
- That a sentence of 40,000 words is read in time. A chain of thousands of "or 50" may be slow: its work grows with the square of its length.
- That the page hands your settings and limit to the proved rules, and all that it draws.

## The code

    stet test       # runs the tests, some of them in Chromium
    stet prove      # proves the claims
    stet release    # writes the site to site/dist

In site/src, reading/ turns prose into steps, rules/ turns steps into a plan of one or more programs, firing.stet joins the two, bench.stet has the state, and views/ draws it. Each proofs/ folder has what only the prover needs, and reading/fidelity.stet and rules/promises.stet spell out the main claims.

To follow the rules, start at `convert` in rules/conversion.stet. To follow the reader, start at `read_notes` in reading/notes.stet, which goes through these stages:

| Stage | Files in reading/ |
|-|-|
| The text is split into tokens, and those become terms, which are words and quantities. | tokens.stet, quantities.stet |
| The lines are sorted into headings, rows and prose. | lines.stet |
| A heading's labels give its columns, and a row's cells are matched to those. | headings.stet, labels.stet, tables.stet |
| Each term becomes a phrase, which says what it's for. | phrasing.stet, rows.stet, prose.stet, numbers.stet |
| The phrases are grouped into drafts, and any title is left out. | drafts.stet, titles.stet |
| Each draft becomes a step in its scale, and the risky ones are marked. | notes.stet, scaling.stet, hazards.stet |

The page uses Stet's look, data tables, tabs, menus, dialog, toasts and icons. It leaves extra/code_view's field, whose lines don't wrap as prose needs, and extra/panes, since the page scrolls as one document. The entry card is a numbered list and not a data table, since it's a sequence of key presses.
