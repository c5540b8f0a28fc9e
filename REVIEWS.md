# Reviews
The owner has answered all ten points below. Points 1, 4, 5 and 6 are settled with no change. The
others led to the warnings, advice and limits that README.md and NOTES.md now give.

## 2027-01-07, after `--start` was added (e3e5a89)
**No bug was found.** "The example" is examples/malatya.json.

### What was tried
All of it was on the built command.
- The 24 given cases and the ticket's 8, which all match.
- 500 random plans, 200 of them extreme. The 487 with a workable interval also ran a lot, with a start
  from 1 to two more than the places. There was no panic, failed balance or row that never settled. The
  times in, stays, loads, totals and exit codes all followed the rules.
- 364 lots with ordinary plans, at up to 99% reuse, against a separate simulation with the same
  assumptions, 80 shells and steps of a second. They agreed to 0.4 points of moisture and 0.5 °C.
- Odd values of N and KG, a remainder of a gram, and 1000 carts and just over. The slowest run took
  49 s, for 1000 carts in 100 places at 99% reuse.
- A plan that's empty, cut short, doubled, behind a link or not UTF-8, or has a field twice or in the
  wrong units. Turkish and wide names, the report piped back in, and a full disk.

### For the owner to decide
These follow the written rules, but could hurt a user.
1. **A cart that has to wait isn't pointed out.** In the example, `--lot 4400 --start 4` puts carts 11 to
   13 in at 5:15, 5:38 and 6:02, where the ticket has 4:40, 5:20 and 6:00. The rows are right, but someone
   who pushes every 40 minutes would find the tunnel full. This goes with question 1 in NOTES.md.
2. **A start that's too large gets no advice.** In the example, `--lot 4400 --start 5` isn't workable, and
   `--start 4` is. The report doesn't suggest a smaller start.
3. **Without `--lot`, nothing warns that the last carts of a run get hotter.** Give the example
   `with_carts` and a `max_fruit_celsius` of 60. It recommends 50 minutes, with a peak of 53.0 °C. With
   `--lot 3000`, the last two carts reach 60.5 and 61.6 °C. It's settled that an interval is judged on
   steady running alone, but NOTES.md gives only the filling tunnel as the cost of that.
4. **The time step's error can cross a limit.** One random lot was recommended with a peak of 94.7 °C,
   just at its limit, and the finer simulation put one of its peaks 0.5 °C higher than printed. README.md
   says to leave a margin. Among 121 extreme plans, a peak was up to 12 °C low, but that was for
   bone-dry fruit that came out after one minute.
5. **A dot between thousands is read as a decimal point,** and Turkish writes them so. `--lot 5.000`
   schedules 5 kg. The row shows that load, and `5,000` is refused.
6. **Two names can look the same.** "küçük" is accepted twice if one is written with combining marks,
   and so are two names that differ by a zero-width space.

## 2027-01-07, a second look (df23073)
**No bug was found.** The first review was mostly of lots, so this one took the table of intervals, the
advice, and burners with a limit.

### What was tried
All of it was on the built command.
- 300 random plans, leaning to weak fans, weak burners, cold or saturated weather, and fruit of up to 88%
  water. There was no panic, failed balance or row that never settled. Nor was there in four tunnels of
  20 to 100 places with only just enough air, which settle slowly.
- One row from each of 160 of those, against a separate simulation that starts from a full tunnel, with
  60 shells and shorter steps. They agreed to 0.3 points of moisture (0.52 in one row that was far too
  wet) and about 0.1 °C. Five more rows, with stays of 2 to 21 days, agreed to 0.1 points and 0.5 °C.
- Air between carts can hold up to twice the water that saturates it, since the model has no fog. That
  happened in 18 of the 160. With fog in the separate simulation, they still agreed to 0.3 points and 0.1 °C.
- In 100 plans, a row was the same when run alone, with the sizes reversed, with one size split in two,
  and with the load, fan and burner all 1000 times larger. A lot's report was the same on one core as on four.
- Following the advice. Of 19 plans told to try smaller steps, 11 then worked, and 8 got other advice.
- A plan with each of the example's fields left out, with nulls, a byte order mark, CRLF, UTF-16, a
  decimal comma, or a million open brackets. Blank and control characters in names, a file name that
  isn't UTF-8, closed input and output, and 1000 carts a week apart.

### For the owner to decide
These follow the written rules, but could hurt a user. The numbers go on from the list above.

7. **With a limit on the burner, carts at both ends of a run get far hotter than the table says.** This
   is point 3 again, but larger, and with the air in its default direction. Give the example a
   `max_output_kw` of 60, a `max_fruit_celsius` of 50 and an interval of 80 minutes. That's recommended,
   with a peak of 45.7 °C. With `--lot 3000`, 8 of the 10 carts overheat: the first reaches 53.9 °C, and
   the last 61.6 °C. Without `--lot`, nothing warns of it.
8. **The report never says that the burner is at its limit, and its advice can then mislead.** Give the
   example a `max_output_kw` of 60. It says to try "longer intervals, more heat or more fresh air", but
   raising `air_celsius` from 65 to 90 gives the very same report. Of 180 random plans with that advice,
   15 °C more didn't help in 72 that had a limit. Reusing 20 points less air left the fruit wetter in 26,
   and longer intervals did in 2, all of them with a limit.
9. **"Try cooler air" is said where a smaller step would do.** Give the example a `min_moisture_percent`
   of 15, a `max_fruit_celsius` of 62.3 and a `step_minutes` of 15. Then 30 minutes is too wet and 45 too
   hot, and it says "The fruit overheats by the time it's dry." But 40 minutes is workable in the same
   air. NOTES.md puts that advice ahead of smaller steps. It was so for 1 of 46 random plans that got it.
10. **A value in the wrong unit can be accepted, and the report doesn't repeat what it read.** In the
    example, a `reused_percent` of 0.75, meant as 75%, recommends 35 minutes, at which the large fruit
    really leaves at 26.9%. A `pressure_kpa` of 905, as a barometer gives it in hPa, shows 1647.7 m3 of
    fuel a day in place of 353.2.
