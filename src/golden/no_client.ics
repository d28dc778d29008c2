BEGIN:VCALENDAR
VERSION:2.0
PRODID:-//calslice//EN
BEGIN:VTIMEZONE
TZID:Zone-a12e2309485c
BEGIN:STANDARD
DTSTART:19700101T000000
TZOFFSETFROM:+0100
TZOFFSETTO:+0100
END:STANDARD
BEGIN:DAYLIGHT
DTSTART:20270328T020000
TZOFFSETFROM:+0100
TZOFFSETTO:+0200
END:DAYLIGHT
END:VTIMEZONE
BEGIN:VEVENT
UID:5aad1746-9394-8bf8-8abc-cd1c3291e4dd
DTSTAMP:20270321T230000Z
DTSTART;TZID=Zone-a12e2309485c:20270323T090000
DTEND;TZID=Zone-a12e2309485c:20270323T100000
RRULE:FREQ=DAILY;COUNT=4;INTERVAL=3
EXDATE;TZID=Zone-a12e2309485c:20270326T090000
TRANSP:OPAQUE
SUMMARY:Busy
END:VEVENT
END:VCALENDAR
