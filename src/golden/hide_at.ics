BEGIN:VCALENDAR
VERSION:2.0
PRODID:-//calslice//EN
BEGIN:VTIMEZONE
TZID:Europe/Berlin
BEGIN:STANDARD
DTSTART:19700101T000000
TZOFFSETFROM:+0100
TZOFFSETTO:+0100
END:STANDARD
BEGIN:DAYLIGHT
DTSTART:20270328T020000
TZOFFSETFROM:+0100
TZOFFSETTO:+0200
END:DAYLIGHT
END:VTIMEZONE
BEGIN:VEVENT
UID:71f7228d-28a3-8b93-94b8-3a5243f579c0
DTSTAMP:20270228T230000Z
DTSTART;TZID=Europe/Berlin:20270301T090000
DTEND;TZID=Europe/Berlin:20270301T100000
RRULE:FREQ=WEEKLY;COUNT=4;BYDAY=MO
EXDATE;TZID=Europe/Berlin:20270308T090000
TRANSP:OPAQUE
SUMMARY:Steering
LOCATION:Room 4
DESCRIPTION:
ATTENDEE;CN="Ann Lee";PARTSTAT=ACCEPTED:mailto:ann@client.example
END:VEVENT
BEGIN:VEVENT
UID:71f7228d-28a3-8b93-94b8-3a5243f579c0
DTSTAMP:20270228T230000Z
DTSTART:20270322T130000Z
DTEND:20270322T140000Z
RECURRENCE-ID;TZID=Europe/Berlin:20270322T090000
TRANSP:OPAQUE
SUMMARY:Steering
ATTENDEE;CN="Ann Lee";PARTSTAT=ACCEPTED:mailto:ann@client.example
END:VEVENT
BEGIN:VEVENT
UID:78bc6055-693e-8713-a030-18009e28d5c4
DTSTAMP:20270228T230000Z
DTSTART:20270308T080000Z
DTEND:20270308T090000Z
TRANSP:OPAQUE
SUMMARY:Busy
END:VEVENT
BEGIN:VEVENT
UID:2bffd79b-c4af-8e6f-b948-0c6a8ae9342a
DTSTAMP:20270228T230000Z
DTSTART:20270329T120000Z
DTEND:20270329T130000Z
TRANSP:OPAQUE
SUMMARY:Busy
END:VEVENT
END:VCALENDAR
