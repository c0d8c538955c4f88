# Reviews

## 2027-01-09, at 5083159

**Tried.** About 230 wordings and tables went through the reader. 240 generated schedules, each with a limit, went through the page in both scales, on both panels and on one to four programs. Their cards were checked by a separate script for the peak, the limit, the segment counts, the protected holds and the list of lowered steps. I also tried locking and unlocking the holds in 264 notes, odd limits, two tabs, a reload, full storage, Undo twice, the printout, and typing into sixty steps. No proved rule failed, and I found nothing wrong with the limit.

All five bugs are in how the notes are read. Each case was seen on the page, with the settings that it opens with. **In every one, nothing is marked as needing a look, the entry card has no warning, and the compromises say "None. The whole schedule fits."**

### Bugs, worst first

**1. A growth hold is run at the peak.**

    150C/hr to 1280C. Hold 3 hours on the way down, at 1100C.

The right answer is 3 hours at 1100°C, or a warning. SPEC.md says that protected holds keep their temperature, and README.md that a hold's temperature can come after it. The page gives a protected **3 hours at 1280°C**, and then 1100°C with no hold, which would run the glaze off the pots. It does the same without the comma, and with either of these as the second part:

    Hold 3 hours following a crash cool to 1100C.
    Growth hold: 3 hours. Growth temperature: 1100C.

A hold also goes astray the other way. "150C/hr to 1280C. Cool fast to 1100C, hold 3 hours. Hold the peak for 10 minutes." puts the 10 minutes at 1100°C.

**2. A table's numbers are read against its heading.**

    From (°C) | To (°C) | Time (h)
    20 | 600 | 6
    600 | 1280 | 4
    1280 | 1100 | 1

The right answer is three ramps of 6, 4 and 1 hours, or a warning. The page gives 20°C/h to 600°C with a 6 h hold, **600°C/h to 1280°C with a protected 4 h hold**, and 1280°C/h to 1100°C with 1 h. These go wrong too:

| Heading | A row | Right | The page gives |
|-|-|-|-|
| `From (°C) \| To (°C) \| Rate (°C/h)` | `600 \| 1280 \| 150` | 150°C/h to 1280°C | 600°C/h to 1280°C, hold 2 h 30 min |
| `Time (min) \| Temp (°C) \| Hold (min)` | `360 \| 600 \| 0` | 600°C in 6 hours | 360°C/h to 600°C |
| `Step \| Temp (°C) \| Rate (°C/h) \| Duration` | `2 \| 1280 \| 150 \| 4:32` | 150°C/h to 1280°C | 1280°C/h to 150°C, hold 4 h 32 min |
| `Seg \| Temp (°C) \| Hold (min)` | `2 \| 1280 \| 10` | 1280°C, with no rate given | 2°C/h to 1280°C |

README.md says that a heading which doesn't name all three columns "gives only its units". But no owner would want a column headed °C to be keyed in as a rate, or one headed °C/h as a hold, with no warning.

**3. A protected hold gets the wrong minutes.** Each of these follows "150C/hr to 1280C. Cool fast to 1100C, hold". SPEC.md says that protected holds keep their exact minutes, and README.md that any time that's left out is marked.

| The hold | Right | The page gives |
|-|-|-|
| two-and-a-half hours | 150 min | **30 min** |
| one and one half hours | 90 min | **30 min** |
| three-quarters of an hour | 45 min | 60 min |
| a third of an hour | 20 min | 60 min |
| two hours thirty | 150 min | 120 min |
| 2 hours and fourteen minutes | 134 min | 120 min |

**4. A slow cooling becomes a crash.**

    150C/hr to 1280C. Cool fast to 1100C, hold 3 hours. Cool 10 degrees every half hour to 1000C.

The right answer is 20°C/h to 1000°C, which takes 5 hours, and "every 30 minutes" does give that. The page gives 20°C/h to 1090°C, and then **full speed to 1000°C**. With "Cool to 1000C at 10 degrees every half hour", it gives half the rate, 10°C/h, and a 30 min hold that nobody asked for. And "150C/hr to 1280C. Cool 250 degrees every 2 hours to 900C." gives 125°C/h only to 1030°C and then full speed, though 200 degrees every 2 hours is read rightly.

**5. What the notes say not to do is done, even above the peak.**

    150C/hr to 1280C. Cool fast to 1100C, hold 3 hours. No need to go fast to 1300C.

The right peak is 1280°C. SPEC.md says that no step raises the requested peak, and README.md that advice is pointed out and not followed. The page ends by **reheating to 1300°C** at full speed, and the growth hold no longer begins locked. "Don't, whatever you do, go fast to 1300C." does the same. "150C/hr to 1280C. Skip the 10 minute soak. Cool fast to 1100C, hold 3 hours." holds for 10 minutes at the peak.

### Known gaps, for the owner to decide

README.md gives each of these, or allows it. I tried them, and each could hurt a firing.

- **A wait of 12 hours or less can be a hold at the peak, with no warning.** "150C/hr to 1280C. Wait 12 hours. Open the kiln." holds 1280°C for 12 hours. "150C/hr to 1280C. Afterwards soak the pots in vinegar for 8 hours." holds it for 8. A long hold at the peak is only marked if no word calls it a hold.
- **A `Time` column is taken for the hold.** Under `Temp (°C) | Rate (°C/h) | Time (min)`, the row `1280 | 150 | 272` holds 1280°C for 4 h 32 min with no warning, though 272 minutes is just what the climb from 600°C takes.
- **A repeat can be dropped with no warning.** "Repeat" and "twice" are marked, but "repeating three times" and "Do this three times" aren't, and the round is run once.
- **"Hold 1-1.5" is a protected hold of 1 minute,** with no warning on the card.
- **A schedule that's given once in each scale is fired twice,** with no warning. That was "Celsius: 150C/hr to 1280C. Cool fast to 1100C, hold 3 hours.", with the same in Fahrenheit on the next line.
- **A protected hold can run on into the next hold.** With a limit of 1260, "150C/hr to 1260C, hold 10 min [protected]. 60C/hr to 1280C, hold 30 min [flexible]." keeps the kiln at 1260°C for 40 minutes, and only the lowering is listed. Fitting does the same when it drops a dip between two holds, and lists the lost dip.
- **A protected hold above the limit is refused,** where the ticket lowers each step and keeps its hold. That follows SPEC.md, and the page names the hold to unlock.
