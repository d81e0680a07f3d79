# Notes

## Open questions about the spec
- In January the outer part of any wall is colder than the indoor dew point. The spec says to mark
  such places, so all of them are marked. The report lists the room's surface, where water will
  form, apart from the inside of the wall, where it forms only if indoor air gets in. Should a vapor
  barrier clear the marks behind it? For now it doesn't, since the spec has no moisture flow.

## Rules that must always hold
1. The temperatures are exactly those of a plain cell-by-cell solver that does the same arithmetic
   in the same order.
2. When the report says that my wall settled, the heat entering from the room equals the heat
   leaving outdoors, to within one part in a million.
3. If my wall didn't settle, the report says so before it gives any figure.
4. Every place that's colder than the indoor dew point is marked, however small the map is drawn,
   and no other place is.
5. The wall that's solved is the wall that I described. No thin part is rounded away, and a line
   that can't be followed is refused.
