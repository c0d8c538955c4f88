# Reviews

## 2027-01-09, at 5083159

**Tried.** About 230 wordings and tables went through the reader. 240 generated schedules, each with a limit, went through the page in both scales, on both panels and on one to four programs. Their cards were checked by a separate script for the peak, the limit, the segment counts, the protected holds and the list of lowered steps. I also tried locking and unlocking the holds in 264 notes, odd limits, two tabs, a reload, full storage, Undo twice, the printout, and typing into sixty steps. No proved rule failed, and I found nothing wrong with the limit.

All five bugs are in how the notes are read. Each case was seen on the page, with the settings that it opens with. **In every one, nothing is marked as needing a look, the entry card has no warning, and the compromises say "None. The whole schedule fits."**

### Bugs, worst first

**1. A growth hold is run at the peak.**

    150C/hr to 1280C. Hold 3 hours on the way down, at 1100C.

The right answer is 3 hours at 1100°C, or a warning. SPEC.md says that protected holds keep their temperature, and README.md that a hold's temperature can come after it. The page gives a protected **3 hours at 1280°C**, and then 1100°C with no hold, which would run the glaze off the pots. It does the same without the comma, and with either of these as the second part:

    Hold 3 hours following a crash cool to 1100C.
    Growth hold: 3 hours. Growth temperature: 1100C.

A hold also goes astray the other way. "150C/hr to 1280C. Cool fast to 1100C, hold 3 hours. Hold the peak for 10 minutes." puts the 10 minutes at 1100°C.

**2. A table's numbers are read against its heading.**

    From (°C) | To (°C) | Time (h)
    20 | 600 | 6
    600 | 1280 | 4
    1280 | 1100 | 1

The right answer is three ramps of 6, 4 and 1 hours, or a warning. The page gives 20°C/h to 600°C with a 6 h hold, **600°C/h to 1280°C with a protected 4 h hold**, and 1280°C/h to 1100°C with 1 h. These go wrong too:

| Heading | A row | Right | The page gives |
|-|-|-|-|
| `From (°C) \| To (°C) \| Rate (°C/h)` | `600 \| 1280 \| 150` | 150°C/h to 1280°C | 600°C/h to 1280°C, hold 2 h 30 min |
| `Time (min) \| Temp (°C) \| Hold (min)` | `360 \| 600 \| 0` | 600°C in 6 hours | 360°C/h to 600°C |
| `Step \| Temp (°C) \| Rate (°C/h) \| Duration` | `2 \| 1280 \| 150 \| 4:32` | 150°C/h to 1280°C | 1280°C/h to 150°C, hold 4 h 32 min |
| `Seg \| Temp (°C) \| Hold (min)` | `2 \| 1280 \| 10` | 1280°C, with no rate given | 2°C/h to 1280°C |

README.md says that a heading which doesn't name all three columns "gives only its units". But no owner would want a column headed °C to be keyed in as a rate, or one headed °C/h as a hold, with no warning.

**3. A protected hold gets the wrong minutes.** Each of these follows "150C/hr to 1280C. Cool fast to 1100C, hold". SPEC.md says that protected holds keep their exact minutes, and README.md that any time that's left out is marked.

| The hold | Right | The page gives |
|-|-|-|
| two-and-a-half hours | 150 min | **30 min** |
| one and one half hours | 90 min | **30 min** |
| three-quarters of an hour | 45 min | 60 min |
| a third of an hour | 20 min | 60 min |
| two hours thirty | 150 min | 120 min |
| 2 hours and fourteen minutes | 134 min | 120 min |

**4. A slow cooling becomes a crash.**

    150C/hr to 1280C. Cool fast to 1100C, hold 3 hours. Cool 10 degrees every half hour to 1000C.

The right answer is 20°C/h to 1000°C, which takes 5 hours, and "every 30 minutes" does give that. The page gives 20°C/h to 1090°C, and then **full speed to 1000°C**. With "Cool to 1000C at 10 degrees every half hour", it gives half the rate, 10°C/h, and a 30 min hold that nobody asked for. And "150C/hr to 1280C. Cool 250 degrees every 2 hours to 900C." gives 125°C/h only to 1030°C and then full speed, though 200 degrees every 2 hours is read rightly.

**5. What the notes say not to do is done, even above the peak.**

    150C/hr to 1280C. Cool fast to 1100C, hold 3 hours. No need to go fast to 1300C.

The right peak is 1280°C. SPEC.md says that no step raises the requested peak, and README.md that advice is pointed out and not followed. The page ends by **reheating to 1300°C** at full speed, and the growth hold no longer begins locked. "Don't, whatever you do, go fast to 1300C." does the same. "150C/hr to 1280C. Skip the 10 minute soak. Cool fast to 1100C, hold 3 hours." holds for 10 minutes at the peak.

### Known gaps, for the owner to decide

README.md gives each of these, or allows it. I tried them, and each could hurt a firing.

- **A wait of 12 hours or less can be a hold at the peak, with no warning.** "150C/hr to 1280C. Wait 12 hours. Open the kiln." holds 1280°C for 12 hours. "150C/hr to 1280C. Afterwards soak the pots in vinegar for 8 hours." holds it for 8. A long hold at the peak is only marked if no word calls it a hold.
- **A `Time` column is taken for the hold.** Under `Temp (°C) | Rate (°C/h) | Time (min)`, the row `1280 | 150 | 272` holds 1280°C for 4 h 32 min with no warning, though 272 minutes is just what the climb from 600°C takes.
- **A repeat can be dropped with no warning.** "Repeat" and "twice" are marked, but "repeating three times" and "Do this three times" aren't, and the round is run once.
- **"Hold 1-1.5" is a protected hold of 1 minute,** with no warning on the card.
- **A schedule that's given once in each scale is fired twice,** with no warning. That was "Celsius: 150C/hr to 1280C. Cool fast to 1100C, hold 3 hours.", with the same in Fahrenheit on the next line.
- **A protected hold can run on into the next hold.** With a limit of 1260, "150C/hr to 1260C, hold 10 min [protected]. 60C/hr to 1280C, hold 30 min [flexible]." keeps the kiln at 1260°C for 40 minutes, and only the lowering is listed. Fitting does the same when it drops a dip between two holds, and lists the lost dip.
- **A protected hold above the limit is refused,** where the ticket lowers each step and keeps its hold. That follows SPEC.md, and the page names the hold to unlock.

## 2027-01-09, second review, at eb0e2d9

**Tried.** All of it was on the built page, in Chromium. The bugs above still stand, as no code has changed.

- 400 generated schedules were started by hand, each with its own kiln, in both scales. A separate model checked their cuts, refusals, windows, hand-overs, total times, lags and lost holds. It agreed every time.
- 6,300 jumbled notes caused no error, and 5,100 clicks on their locks changed no step.
- A kiln log of 3,000 lines is read in under a second.
- I also tried about 250 more wordings and tables, a line break at each space of four schedules, odd numbers in each field, reordering the ranges, leaving *Key it in* partway, damaged storage, and Ctrl+Z.

No proved rule failed. The cases below use the settings that the page opens with. **Unless a case says otherwise, nothing is marked as needing a look, the entry card repeats no doubt, and the compromises say "None. The whole schedule fits."**

### Bugs, worst first

**1. "Lower the heat" raises it, above the peak.**

    150C/hr to 1280C. Lower the heat by 100 degrees at 200C/hr, hold 3 hours.

The right answer is 3 hours at 1180°C, which "Lower the temperature by 100 degrees" does give. SPEC.md says that no step raises the requested peak. The page **climbs to 1380°C and holds there for 3 hours**, which could ruin the pots and the kiln. The only hint is under the lags, that the kiln's rates stop at 1300°C. "Reduce heat 100 degrees", and "Decrease", "Drop" or "Cut the heat by 100 degrees", do the same. After a hold at 1100°C, "Lower the heat 30 degrees" goes to 1130°C.

**2. Ctrl+Z after a lock adds the previous schedule to the notes.** Start with these two lines as the notes:

    150C/hr to 1300C.
    Cool fast to 1050C, hold 4 hours.

Select them all, and paste "100C/hr to 600C. 150C/hr to 1280C. Cool fast to 1100C, hold 2 hours." over them. Click the lock "2 h at 1100°C", and press Ctrl+Z. The right answer is to undo the lock or the paste, or to do nothing. The page keeps both and **puts the old notes on the end**, so the card is for both firings, "To 1300°C, about 20 h 35 min in all". That's saved, and is still there after a reload. It happened whenever the old notes had more than one line, and not when they had just one. The example that the page opens with does it too, though that gets a warning.

**3. A remark about the firing is run as more of it.**

    150C/hr to 1280C, hold 10 min. The 10 minute soak melts the seeds. Cool fast to 1100C, hold 3 hours.

The right answer is one soak of 10 minutes, or a warning. The page **holds the peak twice**, for 20 minutes in all. Each of these follows "150C/hr to 1280C. Cool fast to 1100C, hold 3 hours.", and should add no step, or be marked:

| The remark | The page adds |
|-|-|
| Peak temperature: 1280C. | A **reheat to 1280°C**, which would melt the crystals. The list under the notes says only that no rate was given. |
| Last time I went to 1300C at 200C/hr and the glaze ran off. | A **reheat to 1300°C**, above the peak |
| The 3 hour hold is where the crystals grow. | A second protected hold, for 6 hours in all |
| Alternatively, hold at 1050C for 4 hours. | That hold, after the first. Again the list mentions only its rate. |

**4. A line break, as in a wrapped email, changes the firing.**

    150C/hr to 1280C. Cool fast to 1100C and hold for an hour
    and a half.

The right answer is 90 minutes, as it is on one line. SPEC.md says that protected holds keep their exact minutes, and README.md that any time that's left out is marked. The page gives **60 minutes**. In the opening example, a break at any of the last three spaces of "over an hour and a half" turns the climb to the peak from 126°C/h into 189°C/h. And "Do not reheat to 1300C at 100C/hr." is rightly left out on one line, but with a break after "not" or "reheat", the page **reheats to 1300°C**.

**5. Holds "at each" of several temperatures are lost.**

    150C/hr to 1280C. Hold at 1100C, 1050C and 1000C for 1 hour each.

The right answer is three holds of an hour, or a warning. The page **holds only at 1000°C**. With "Hold 1 hour each at 1100C, 1050C and 1000C.", it holds only at 1100°C. The list under the notes says only that no rate was given.

**6. A rate with its own unit is taken as degrees an hour.**

    Heat to 1280°C at 3°C min⁻¹ and hold for 10 min.

The right answer is 180°C/h, as "3°C/min" gives, or a warning. SPEC.md says that rates are converted correctly. The page gives **3°C/h**, in a firing of 420 hours. "Cool to 1000C at 50C/day" gives 50°C/h. For both, the list under the notes says "Read as degrees an hour", but the card doesn't. "Cool to 1100C at 2 minutes per degree" should be 30°C/h, and gives full speed and a protected hold of 2 minutes.

**7. Remove can take away the wrong range.** In *Your kiln*, type 1200 over the first range's 600, and without pressing Enter or Tab, click the × beside 1000. The 1000 range should go. It stays, and **the 1150 range goes**.

### Known gaps, for the owner to decide

README.md gives each of these, or allows it. I tried them, and each could hurt a firing.

- **Under `Hold (min)`, `10:00` is 10 hours,** since a colon wins. The row `150 | 1280 | 10:00` holds the peak that long with no warning, though "10:00 min" in prose is marked.
- **Under a plain `Hold`, `2.75` is 3 h 15 min,** though no controller shows 75 minutes. The `0.25` above it, at the peak, is then 25 minutes and not 15. The card has no warning.
- **"Continue at the same rate to 800C" cools at full speed,** since it has no rate. The card has no warning.
- **A reply that quotes its schedule is fired twice,** with no warning. That was the same line again, under "On Monday, Jane wrote:" and after a ">".
