# Notes

## Open questions about the spec
- **What may a student assume?** No rock proves an order without some ground rules. The program
  uses a textbook's, and prints them on every sheet. One is that faults and dikes form at any
  angle, so a lean alone never dates one against a tilt.
- **Is the erosion of today's ground an event?** It's still going on and would always come last, so
  it isn't asked about. Buried erosion surfaces are.
- **Is there partial credit?** The spec only says "accepted", so an answer is accepted or not, and
  the teacher is told which contacts a wrong one contradicts.

## Rules that must always hold
1. The key never claims an order that the visible rock doesn't support.
2. Events that could have happened in either order are accepted both ways.
3. A layer that has eroded away completely is never asked about.
4. Each conclusion in the key cites a contact that I can find on the picture.
5. What really happened is always accepted, and an answer that contradicts a contact never is.
6. The code on a sheet always brings back that same cliff and its key.
