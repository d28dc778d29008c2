BEGIN:VCALENDAR
VERSION:2.0
PRODID:-//calslice//EN
BEGIN:VTIMEZONE
TZID:Europe/Berlin
BEGIN:STANDARD
DTSTART:19700101T000000
TZOFFSETFROM:+0100
TZOFFSETTO:+0100
END:STANDARD
BEGIN:DAYLIGHT
DTSTART:20270328T020000
TZOFFSETFROM:+0100
TZOFFSETTO:+0200
END:DAYLIGHT
END:VTIMEZONE
BEGIN:VEVENT
UID:eab122b6-929d-89dc-985a-4c9db10fb2f1
DTSTAMP:20270228T230000Z
DTSTART;TZID=Europe/Berlin:20270301T090000
DTEND;TZID=Europe/Berlin:20270301T100000
RRULE:FREQ=WEEKLY;COUNT=5;BYDAY=MO
TRANSP:OPAQUE
SUMMARY:Steering
ATTENDEE;CN=Ann Lee:mailto:ann@client.example
END:VEVENT
BEGIN:VEVENT
UID:eab122b6-929d-89dc-985a-4c9db10fb2f1
DTSTAMP:20270228T230000Z
DTSTART:20270309T130000Z
DTEND:20270309T140000Z
RECURRENCE-ID;TZID=Europe/Berlin:20270308T090000
TRANSP:OPAQUE
SUMMARY:Steering (moved from 2027-03-08)
ATTENDEE;CN=Ann Lee:mailto:ann@client.example
END:VEVENT
BEGIN:VEVENT
UID:eab122b6-929d-89dc-985a-4c9db10fb2f1
DTSTAMP:20270228T230000Z
DTSTART:20270315T100000Z
DTEND:20270315T110000Z
RECURRENCE-ID;TZID=Europe/Berlin:20270315T090000
TRANSP:OPAQUE
SUMMARY:Steering
ATTENDEE;CN=Ann Lee:mailto:ann@client.example
END:VEVENT
END:VCALENDAR
