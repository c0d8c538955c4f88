# Firing Notes to Kiln Program

A web page that turns a potter's firing schedule, written as prose, into segments for her own kiln and controller. It has no server, and keeps what's entered in the browser. It's written in Stet, whose pages are experimental.

1. **Paste the notes.** Sentences, shorthand and tables work, in any mix of °C, °F and cones. Each part is colored as it's read, and guesses and doubts are listed under it.
2. **Enter the kiln's measured rates,** and the controller's scale and number of segments.
3. **Lock the holds that matter.** That writes `[protected]` or `[flexible]` into the notes.
4. **Check the curve,** the lags and the compromises. *Step by step* shows each stage's work.
5. **Print the entry card,** or press *Key it in* to go through it one prompt at a time.

With Node 22.15 or later:

    stet run --watch    # serves the page, and prints its address
    stet test           # runs the tests, some of them in Chromium
    stet prove          # proves the claims
    stet release        # writes the site to site/dist

## How the program is made

- **A protected temperature gets the nearest whole degree** in the controller's scale, unless that's above the peak. So a peak of 2350°F, which is 1287.8°C, becomes 1287°C.
- **If the protected holds can't all fit, there's no program,** and the page says how many segments they need. Each protected hold takes one, and so does each other visit to the peak.
- **Holds from the peak onward are protected,** until the potter says otherwise.
- **A rate that the kiln can't manage is left as written,** and the lag is shown. The kiln's rates do decide which compromises are made.

## The rules, which are proved

These hold for any steps, kiln and controller, whenever the conversion returns. They begin at the steps that were read from the notes. **Reading the prose is only tested,** so check the steps against the notes.

| Rule | In site/src/rules |
|-|-|
| Protected holds keep their order, their exact minutes and their temperature. A change of scale moves the temperature by less than a degree. | conversion.stet, steps.stet |
| No stage goes above the requested peak, and the program comes within a degree of it. | conversion.stet |
| A finished program never exceeds the controller's segment count. | conversion.stet |
| Temperatures convert with the 32-degree shift and rates without it, to the nearest degree, apart from rounding down at the peak. | scales.stet, steps.stet |
| Fitting is refused just when the segments that are protected or at the peak outnumber the controller's. | conversion.stet |
| Fitting leaves a schedule that fits alone, removes no more segments than it must, and invents no temperature or hold. | fitting.stet |
| Merging loses no minute of any hold. | merging.stet |
| Each value on the entry card reads back as its segment's rate, temperature or hold. | card.stet |

## What's only tested

- Reading the notes, including which holds are protected, and all of "How the notes are read" below. Generated notes check that a table reads back as the steps it was written from, that a hold stays with its own temperature, that an estimate or another choice changes no hold, that the other scale in brackets changes no step, and that what's left out is pointed to.
- The rate that a timed ramp, a merged segment or a fitted one ends up with. Generated schedules check that merging leaves the curve's length and area alone.
- The predicted curve and its lags. Its length is compared with a model that goes a degree at a time.
- Which compromises are chosen, and how they're reported. They're picked one at a time by rules of thumb, and may not be the best set.
- All that the page draws, including the keys on the card.

None of it has been tried on a real kiln. The sample kilns and schedules are made up, and the card's prompts follow a common style and not one make. The cone temperatures were entered without Orton's chart to hand, so check the one that you use.

## Other things that you'd notice

- A firing starts at 20°C. The prediction assumes that the controller waits for the kiln before timing a hold.
- A move with no rate runs at full speed, and so does a rate that's too high to key in. A range gives its lower end.
- Advice, such as "never go above 1300", and "repeat" are pointed out and not followed. Only English is read.
- Temperatures go from 20°C to 1400°C, holds up to 99 h 59 min, notes up to 60 steps and controllers up to 32 segments.

## How the notes are read

Any temperature or time that's left out is marked in the notes and listed on the entry card. The list under the notes stops at 12 remarks. The reader goes by lists of words, so a wording that isn't given here may be missed.

### Scales

- A number's own scale wins. One with no scale has the one that was named last, or else the first that's named. If there's none, the notes are Fahrenheit if they go above 1400, and otherwise Celsius, with a warning.
- °F, °C, Fahrenheit and Celsius name a scale wherever they stand, except after "not". A lone F or C names one only after a number or in a heading. The scale of a number that's left out counts only if it's the first that's named.
- A restatement, as in "1100C (2012F)" or "1100 (2012F)", doesn't change the scale.
- There's a warning if one sentence names both scales away from a number. There's also one if the notes state a scale, a number then has the other, and a later temperature has none.

### Amounts in both scales

- In "270°F (150°C) per hour" or "270°F/150°C per hour", the first number is the rate and the second restates it. The "per hour" can follow either or both, and a cell in a rate's column needs none. Adding the same rate or temperature in the other scale, in round or square brackets, doesn't change the program.
- If the second rate differs from the first by more than a tenth, compared as rates, the first is used and the second is marked as needing a look.
- "To 1280C (150C/hr)" and "150C/hr (1280C)" are steps, and "150/300/10" is a row. With "per hour" on just one number, the two are one rate only if one converts to the other, or the other number is below 1000 and its scale or its place shows it to be a rate.
- The brackets have to follow their number on its line, and hold only the amount. Restate a range whole, as in "1050-1100C (1922-2012F)".

### Tables

- A row is a rate, a temperature and a hold, and may be numbered. Where a heading names the rate (or ramp), the temperature and the hold, rows follow its order. A heading lasts until the next one.
- A heading's scale goes for its column, and (F) and (C) count there. A column with none takes the other's, except that a scale which is stated in prose counts first for the temperatures.
- Under a heading of hours alone, a bare hold is decimal hours, so 0.25 is 15 minutes and 1.30 is 78. Under minutes alone, it's minutes. "Holds are in hours" does the same for the holds after it. Otherwise 1.30 is 90 minutes, and any other bare number is minutes. A colon or a cell's own unit always wins.
- A ramp's column can be in degrees a minute, or a time. Units can be on the heading's second line.
- A heading is one line of labels with no temperature in it, and not a sentence. One that doesn't name all three columns gives only its units.
- Blank cells and columns of comments work only if bars or tabs give the row as many cells as the heading. A number in a spare column is left out. A line that doesn't fit the heading is read as prose.

### Holds

- A hold with no temperature is at the last step's. But if a temperature has been left out since that step, the hold is left out too, and marked as needing a look. So it is if its own temperature is left out later in the sentence, as in "hold 3 hours, ideally near 1050".
- A restatement doesn't count as left out. A bare number does if a kiln could be set to it, so "load 24 pots" can cost the next hold. Within a step's own sentence, "never above 1300" and "or 1050C" don't cost its hold.
- A cone that isn't a target is left out, unless it's within 50°F of a temperature in its sentence or of the last step, or it's a title's and the peak is that close.
- Opening the vents or peepholes to cool or drop to a temperature is a step. "Open the lid to cool to 1100" and "open the vents to drop 50 degrees" are advice.
- A time to wait, sit or rest that has no temperature of its own is no hold if it follows switching off, with no move to a temperature between, or if its sentence goes on to open or unload the kiln. It's left out and pointed to. "Hold" and "soak" still mean a hold.
- In "cool to 1100 and rest 3 hours before opening", the rest has its own temperature, so it's a hold, with a warning. So is a time to stay or keep, unless it's to keep the kiln closed. "Wait 24 hours. Open the kiln." is a hold with no warning, since those are two sentences.

### Estimates

- A time is an estimate if it's a "total", or what something "takes", or if it's "about", "around", "roughly" or "approximately" so long with no word that makes it a hold or a ramp. Such words are hold, soak, rest, leave and the like, for, in, over and within, the order "take 4 hours to 600", the "at" of "about 3 hours at 1100", and a table's heading. A word for holding doesn't count if it has a time of its own.
- An estimate is never a hold, so "hold 3 hours total" gives none. If its step has no speed and it isn't a total, it's that step's ramp time. Otherwise it's left out. Either way it's marked as needing a look, it never passes to another step, and it costs no hold.
- "Fast" and "naturally" are speeds, but "slowly" isn't. What "the whole firing" takes, or "about 14 hours in all", is a total. Cooling to room temperature still just ends the firing.
- An estimate's step is the one in its sentence. A sentence such as "This takes about 9 hours" or "The climb takes 9 hours" goes with the step before, unless a hold has come since. An estimate of cooling doesn't time a climb, nor the other way round.
- The words around an estimate, as in "(about 8 hours with a full load)", give no speed or step. A temperature among them is left out and marked, and costs no hold.
- A plain time, as in "1100C (3 hours)", is a hold. It's marked as needing a look if it's more than an hour, within a degree of the peak, with no word for holding and no "for", and not in a table's row.
- The time in "150C/hr to 1280 in 8 hours" is left out and marked, since its step has a rate.

### Other choices of time

- A bare number or a time that follows a hold's time and "or" is another choice, as in "hold 20 min, or 30 for large pots". The first is kept. The other is left out and marked, and costs no later hold. The same goes after a ramp's time or an estimate.
- A temperature of the other choice's own, as in "hold 3 hours, or 2 hours at 1120", is left out with it.
- "Hold 20 or 30 min" is a range. A number with degrees or a time of its own, as in "or 1100 for 3 hours", is a temperature, and so is the last in "hold 3 hours at 1100 or 1050".

### The first step

- The first step has no earlier one to change from, so "Preheat 200F" goes to 200°F. With "by", it moves from room temperature.
- As the start of the first step, as in "0-600C", "0 to 600C" or "From 0F", zero in either scale means from cold. As a target, a rate or a later step's start, it's a mistake. So is any other start below 20°C, including 32°F.

### Changes

- "Lower 50 degrees" moves from the last step's temperature, even if another was left out since. Between a word such as lower, drop or raise and its amount, "the temperature", "the temp", "the kiln" and "it" make no difference. With "to", the number is a target.
- A change is at most 400 degrees. "Lower it 500 degrees" goes to 500, and "lower it 500" is left out.

## The code

In site/src, reading/ turns prose into steps, rules/ turns steps into a program, bench.stet has the state, and views/ draws it.

The page uses Stet's look, data tables, tabs, menus, dialog, toasts and icons. It leaves extra/code_view's field, whose lines don't wrap as prose needs, and extra/panes, since the page scrolls as one document. The entry card is a numbered list and not a data table, since it's a sequence of key presses.
