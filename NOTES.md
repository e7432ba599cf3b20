# Notes

## Open questions
SPEC.md is a short brief. These are the guesses that its owner should confirm.

- **How close is "too closely"?** There's no real camera data here to set the margin by.
- **Do the cameras and the sensors share a clock?** It's assumed that they do. A reading belongs to
  a truck by the time that it was taken, and not by when it reached the server.
- **How many containers can a truck carry?** Two are assumed. More than that goes to a clerk, since
  it may be two trucks that the sensors took for one.
- **Is a truck with no readings empty?** The server can't tell that from dead cameras, so it asks
  for a clerk, with a reason of its own that the gate system may treat differently.

## Rules that must always hold
1. An accepted number has four letters, seven digits and a correct check digit.
2. When another valid number scores nearly as well, a clerk chooses, and the server doesn't.
3. Readings from different lanes or passages are never combined.
4. The check digit is never used to make up a character that no camera saw.
5. Two containers are never reported as one, or one as two, without a clerk being asked.
6. Every passage that ends gets one answer: accepted numbers, or a short list for a clerk.
