# Reviews

## 2027-01-07, after `--start` was added (e3e5a89)
**No bug was found.** "The example" is examples/malatya.json.

### What was tried
All of it was on the built command.
- The 24 given cases and the ticket's 8, which all match.
- 500 random plans, 200 of them extreme. The 487 with a workable interval also ran a lot, with a start
  from 1 to two more than the places. There was no panic, failed balance or row that never settled. The
  times in, stays, loads, totals and exit codes all followed the rules.
- 364 lots with ordinary plans, at up to 99% reuse, against a separate simulation with the same
  assumptions, 80 shells and steps of a second. They agreed to 0.4 points of moisture and 0.5 °C.
- Odd values of N and KG, a remainder of a gram, and 1000 carts and just over. The slowest run took
  49 s, for 1000 carts in 100 places at 99% reuse.
- A plan that's empty, cut short, doubled, behind a link or not UTF-8, or has a field twice or in the
  wrong units. Turkish and wide names, the report piped back in, and a full disk.

### For the owner to decide
These follow the written rules, but could hurt a user.
1. **A cart that has to wait isn't pointed out.** In the example, `--lot 4400 --start 4` puts carts 11 to
   13 in at 5:15, 5:38 and 6:02, where the ticket has 4:40, 5:20 and 6:00. The rows are right, but someone
   who pushes every 40 minutes would find the tunnel full. This goes with question 1 in NOTES.md.
2. **A start that's too large gets no advice.** In the example, `--lot 4400 --start 5` isn't workable, and
   `--start 4` is. The report doesn't suggest a smaller start.
3. **Without `--lot`, nothing warns that the last carts of a run get hotter.** Give the example
   `with_carts` and a `max_fruit_celsius` of 60. It recommends 50 minutes, with a peak of 53.0 °C. With
   `--lot 3000`, the last two carts reach 60.5 and 61.6 °C. It's settled that an interval is judged on
   steady running alone, but NOTES.md gives only the filling tunnel as the cost of that.
4. **The time step's error can cross a limit.** One random lot was recommended with a peak of 94.7 °C,
   just at its limit, and the finer simulation put one of its peaks 0.5 °C higher than printed. README.md
   says to leave a margin. Among 121 extreme plans, a peak was up to 12 °C low, but that was for
   bone-dry fruit that came out after one minute.
5. **A dot between thousands is read as a decimal point,** and Turkish writes them so. `--lot 5.000`
   schedules 5 kg. The row shows that load, and `5,000` is refused.
6. **Two names can look the same.** "küçük" is accepted twice if one is written with combining marks,
   and so are two names that differ by a zero-width space.
