BEGIN:VCALENDAR
VERSION:2.0
PRODID:-//calslice//EN
BEGIN:VEVENT
UID:d154a4b1-06ae-80fe-9c1b-088ea9f1ccd0
DTSTAMP:20270228T230000Z
DTSTART:20270301T080000Z
DTEND:20270301T090000Z
RRULE:FREQ=WEEKLY;COUNT=4;BYDAY=MO
EXDATE:20270308T080000Z
EXDATE:20270315T080000Z
TRANSP:OPAQUE
SUMMARY:Steering
ATTENDEE:mailto:ann@client.example
END:VEVENT
BEGIN:VEVENT
UID:78bc6055-693e-8713-a030-18009e28d5c4
DTSTAMP:20270228T230000Z
DTSTART:20270308T080000Z
DTEND:20270308T090000Z
TRANSP:OPAQUE
SUMMARY:Busy
END:VEVENT
END:VCALENDAR
