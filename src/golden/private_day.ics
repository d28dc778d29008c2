BEGIN:VCALENDAR
VERSION:2.0
PRODID:-//calslice//EN
BEGIN:VEVENT
UID:319c7eba-f712-8071-90a5-191a22c936c6
DTSTAMP:20270228T230000Z
DTSTART;VALUE=DATE:20270301
DTEND;VALUE=DATE:20270302
RRULE:FREQ=DAILY;COUNT=5
EXDATE;VALUE=DATE:20270302
EXDATE;VALUE=DATE:20270304
TRANSP:OPAQUE
SUMMARY:Workshop
ATTENDEE:mailto:ann@client.example
END:VEVENT
BEGIN:VEVENT
UID:bc4312ce-60a4-810a-8f2b-e42015936a53
DTSTAMP:20270228T230000Z
DTSTART;VALUE=DATE:20270302
DTEND;VALUE=DATE:20270303
TRANSP:OPAQUE
SUMMARY:Busy
END:VEVENT
END:VCALENDAR
