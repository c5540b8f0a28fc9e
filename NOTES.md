# Notes

## Open questions about the spec
- **Do the first carts count?** A tunnel that's still filling has drier air, so its first carts leave
  drier and warmer than later ones. An interval is judged on steady running alone.
- **Which way does the air blow?** The operator chooses. By default it runs against the carts, so that
  the hottest air meets the driest fruit, as is usual for finishing.
- **Is "heat" a temperature or a power?** It's the temperature that the burner holds. The burner's
  power can be given too, as a limit.
- **Which interval, if several work?** The shortest, since it dries the most carts in a day.
- **What has to be within the range?** The mean moisture of each size, as a share of its wet weight.
  The core of a fruit is wetter than that, and its skin drier.

## Rules that must always hold
1. Carts leave in the order that they went in.
2. The tunnel never holds more carts than it has places.
3. An interval is never recommended if any size of fruit leaves too wet or too dry, or gets too hot.
4. If any interval that was compared works, the shortest such one is recommended.
5. The water that the fruit loses is the water that the air gains, within tolerance.
6. The fuel that's reported pays for all the heat that leaves in the air and the fruit.
