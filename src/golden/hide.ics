BEGIN:VCALENDAR
VERSION:2.0
PRODID:-//calslice//EN
BEGIN:VTIMEZONE
TZID:Zone-a12e2309485c
BEGIN:STANDARD
DTSTART:19700101T000000
TZOFFSETFROM:+0100
TZOFFSETTO:+0100
END:STANDARD
BEGIN:DAYLIGHT
DTSTART:20270328T020000
TZOFFSETFROM:+0100
TZOFFSETTO:+0200
END:DAYLIGHT
END:VTIMEZONE
BEGIN:VTIMEZONE
TZID:Europe/Berlin
BEGIN:STANDARD
DTSTART:19700101T000000
TZOFFSETFROM:+0100
TZOFFSETTO:+0100
END:STANDARD
BEGIN:DAYLIGHT
DTSTART:20270328T020000
TZOFFSETFROM:+0100
TZOFFSETTO:+0200
END:DAYLIGHT
END:VTIMEZONE
BEGIN:VEVENT
UID:c5dcb9e7-f6a3-8c70-bc7f-6cb0e15a5018
DTSTAMP:20270228T230000Z
DTSTART;TZID=Zone-a12e2309485c:20270301T090000
DTEND;TZID=Zone-a12e2309485c:20270301T100000
RRULE:FREQ=WEEKLY;COUNT=5;BYDAY=MO
EXDATE;TZID=Zone-a12e2309485c:20270315T090000
TRANSP:OPAQUE
SUMMARY:Busy
END:VEVENT
BEGIN:VEVENT
UID:ace139b0-6802-869a-a3ba-916a4ea04ca5
DTSTAMP:20270228T230000Z
DTSTART;TZID=Europe/Berlin:20270302T140000
DTEND;TZID=Europe/Berlin:20270302T150000
RRULE:FREQ=WEEKLY;COUNT=3;BYDAY=TU
EXDATE;TZID=Europe/Berlin:20270309T140000
TRANSP:OPAQUE
SUMMARY:Design
ATTENDEE;CN="Ann Lee";PARTSTAT=ACCEPTED:mailto:ann@client.example
END:VEVENT
BEGIN:VEVENT
UID:b71a28e0-ab3a-80a7-a879-cd3ff21dfe18
DTSTAMP:20270228T230000Z
DTSTART:20270309T140000Z
DTEND:20270309T150000Z
TRANSP:OPAQUE
SUMMARY:Busy
END:VEVENT
BEGIN:VEVENT
UID:07641399-d8f4-8d3a-acc5-8703f0990c78
DTSTAMP:20270228T230000Z
DTSTART:20270315T080000Z
DTEND:20270315T090000Z
TRANSP:OPAQUE
SUMMARY:Steering
ATTENDEE;CN="Ann Lee";PARTSTAT=ACCEPTED:mailto:ann@client.example
END:VEVENT
END:VCALENDAR
