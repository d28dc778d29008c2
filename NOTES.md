# Notes

## Open questions
- **Must an event's exceptions stand next to it in the export?** The spec says that the filter "reads
  one event and its exceptions at a time", but real exports scatter them, and a private exception that
  came late would be too late to hide. So they may stand anywhere. Events are read one at a time, a
  small record of each is kept, and each is sliced with its exceptions once the input has ended.
- **Does a public label alone show an event to the client?** No, since that would reveal other
  business. The client also has to be an attendee or the organizer.
- **Can an exception be public in a series that's labeled private?** No. The series' label wins.

## Rules that must always hold
1. Inside the window, I'm busy in the slice exactly when I'm busy in my calendar.
2. Nothing from outside the window appears, not even the date that a meeting was moved from or to.
3. A meeting that was moved into the window is there, and one that was canceled or moved out isn't.
4. The client sees details only of meetings that they're part of, and that aren't labeled private.
5. A private occurrence reveals no title, place or attendee, even within a shared series.
6. A trimmed rule repeats on the same days of the window as the rule that it came from.
7. An export that can't be understood gives an error and no slice, never a slice that's wrong.
