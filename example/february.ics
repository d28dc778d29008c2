BEGIN:VCALENDAR
VERSION:2.0
PRODID:-//calslice//EN
BEGIN:VTIMEZONE
TZID:Europe/Berlin
BEGIN:STANDARD
DTSTART:19700101T000000
TZOFFSETFROM:+0100
TZOFFSETTO:+0100
END:STANDARD
END:VTIMEZONE
BEGIN:VTIMEZONE
TZID:Zone-c23312dbef4b
BEGIN:STANDARD
DTSTART:19700101T000000
TZOFFSETFROM:+0100
TZOFFSETTO:+0100
END:STANDARD
END:VTIMEZONE
BEGIN:VEVENT
UID:38090c76-6416-8ca9-afe8-c4f183276daf
DTSTAMP:20270131T230000Z
DTSTART;TZID=Europe/Berlin:20270201T100000
DTEND;TZID=Europe/Berlin:20270201T110000
RRULE:FREQ=WEEKLY;COUNT=4;BYDAY=MO
EXDATE;TZID=Europe/Berlin:20270215T100000
TRANSP:OPAQUE
SUMMARY:Project sync
LOCATION:Room 4
ATTENDEE;CN=Ann Lee:mailto:ann@client.example
END:VEVENT
BEGIN:VEVENT
UID:525c06e2-2572-88e0-9cd2-4e5660414173
DTSTAMP:20270131T230000Z
DTSTART;TZID=Zone-c23312dbef4b:20270212T140000
DTEND;TZID=Zone-c23312dbef4b:20270212T160000
RRULE:FREQ=MONTHLY;COUNT=2;BYDAY=2FR,-1FR
TRANSP:OPAQUE
SUMMARY:Busy
END:VEVENT
BEGIN:VEVENT
UID:ae86f606-94e8-8792-8d5b-2b08831fc347
DTSTAMP:20270131T230000Z
DTSTART:20270215T090000Z
DTEND:20270215T100000Z
TRANSP:OPAQUE
SUMMARY:Busy
END:VEVENT
BEGIN:VEVENT
UID:bd9e10ec-a330-838e-b53a-6dcd39a2af85
DTSTAMP:20270131T230000Z
DTSTART:20270225T090000Z
DTEND:20270225T100000Z
TRANSP:OPAQUE
SUMMARY:Project sync
LOCATION:Room 2
ATTENDEE;CN=Ann Lee:mailto:ann@client.example
END:VEVENT
BEGIN:VEVENT
UID:652d563a-e004-8d34-a2f8-b8b6b8004efc
DTSTAMP:20270131T230000Z
DTSTART;VALUE=DATE:20270227
DTEND;VALUE=DATE:20270301
TRANSP:OPAQUE
SUMMARY:Busy
END:VEVENT
END:VCALENDAR
