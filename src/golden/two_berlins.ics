BEGIN:VCALENDAR
VERSION:2.0
PRODID:-//calslice//EN
BEGIN:VTIMEZONE
TZID:Europe/Berlin
BEGIN:STANDARD
DTSTART:19700101T000000
TZOFFSETFROM:+0200
TZOFFSETTO:+0200
END:STANDARD
END:VTIMEZONE
BEGIN:VTIMEZONE
TZID:Zone-c23312dbef4b
BEGIN:STANDARD
DTSTART:19700101T000000
TZOFFSETFROM:+0100
TZOFFSETTO:+0100
END:STANDARD
END:VTIMEZONE
BEGIN:VEVENT
UID:65417ebb-8e1d-84cd-9121-ee0efbb83dc4
DTSTAMP:20270331T220000Z
DTSTART;TZID=Europe/Berlin:20270405T090000
DTEND;TZID=Europe/Berlin:20270405T100000
RRULE:FREQ=WEEKLY;COUNT=2;BYDAY=MO
TRANSP:OPAQUE
SUMMARY:Steering
ATTENDEE:mailto:ann@client.example
END:VEVENT
BEGIN:VEVENT
UID:97062c1b-96e0-8868-b8c4-1a1f99f4da52
DTSTAMP:20270331T220000Z
DTSTART;TZID=Zone-c23312dbef4b:20270406T140000
DTEND;TZID=Zone-c23312dbef4b:20270406T150000
RRULE:FREQ=WEEKLY;COUNT=2;BYDAY=TU
TRANSP:OPAQUE
SUMMARY:Design
ATTENDEE:mailto:ann@client.example
END:VEVENT
END:VCALENDAR
