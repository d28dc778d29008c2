BEGIN:VCALENDAR
VERSION:2.0
PRODID:-//calslice//EN
BEGIN:VEVENT
UID:376d132c-a435-8ec3-b033-3cae9f7c5f2e
DTSTAMP:20270228T230000Z
DTSTART;VALUE=DATE:20270303
DTEND;VALUE=DATE:20270304
RRULE:FREQ=WEEKLY;COUNT=3;BYDAY=WE
TRANSP:OPAQUE
SUMMARY:Workshop
ATTENDEE;CN=Ann Lee:mailto:ann@client.example
END:VEVENT
BEGIN:VEVENT
UID:376d132c-a435-8ec3-b033-3cae9f7c5f2e
DTSTAMP:20270228T230000Z
DTSTART;VALUE=DATE:20270311
DTEND;VALUE=DATE:20270312
RECURRENCE-ID;VALUE=DATE:20270310
TRANSP:OPAQUE
SUMMARY;LANGUAGE=en:Workshop on prices\, terms and delivery (moved from 202
 7-03-10)
ATTENDEE;CN=Ann Lee:mailto:ann@client.example
END:VEVENT
BEGIN:VEVENT
UID:ca5f88c2-dba6-857c-b2bd-baf5b427502b
DTSTAMP:20270228T230000Z
DTSTART;VALUE=DATE:20270325
DTEND;VALUE=DATE:20270326
TRANSP:OPAQUE
SUMMARY:Workshop (moved from 2027-03-23)
ATTENDEE;CN=Ann Lee:mailto:ann@client.example
END:VEVENT
END:VCALENDAR
