# Notes

## Open questions about the spec
- **How does her device scan?** We assume that the highlight starts on the first row of a page, and
  on the first button of a row, and that every choice takes two presses, even in a row with one
  button. Some devices skip that second press, or pause before the first row.
- **Where does a route start?** We count every route from home, and assume that a page stays open
  after a phrase is spoken, unless the button names another page. A button that goes back to
  "wherever I was" has to be written as a link to one page.
- **How deep is too deep?** She can say. If she doesn't, a favorite is buried when it costs more
  than the board's middle phrase.
- **What is a costly detour?** We take it to be a button that leads on to a page, and not back along
  the way she came, for more effort than that page's cheapest route.
- **Can a favorite take several buttons,** as in "I want" and then "juice"? We assume that one
  button says all of it.

## Rules that must always hold
1. The effort shown is exactly my waits and presses on a route that I can really take, weighted as I
   chose.
2. No route is cheaper than the one shown, even one that opens fewer pages, and each page hangs from
   that route.
3. A costlier page is never drawn closer to the center than a cheaper one.
4. A page is marked "no way back" exactly when I can get to it and no buttons lead from it to home.
5. None of my favorites is left out. Each is shown at its cheapest button, or I'm told that it's
   missing or out of reach.
6. My board file is never overwritten, and a mistake in it is pointed out and never guessed at.
