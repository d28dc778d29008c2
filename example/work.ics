BEGIN:VCALENDAR
VERSION:2.0
PRODID:-//Example//Office calendar//EN
X-WR-CALNAME:Sam at work
BEGIN:VTIMEZONE
TZID:W. Europe Standard Time
BEGIN:STANDARD
DTSTART:20201025T030000
TZOFFSETFROM:+0200
TZOFFSETTO:+0100
RRULE:FREQ=YEARLY;BYDAY=-1SU;BYMONTH=10
END:STANDARD
BEGIN:DAYLIGHT
DTSTART:20200329T020000
TZOFFSETFROM:+0100
TZOFFSETTO:+0200
RRULE:FREQ=YEARLY;BYDAY=-1SU;BYMONTH=3
END:DAYLIGHT
END:VTIMEZONE
BEGIN:VEVENT
UID:sync@office.example
DTSTAMP:20270108T080000Z
DTSTART;TZID=Europe/Berlin:20260907T100000
DTEND;TZID=Europe/Berlin:20260907T110000
RRULE:FREQ=WEEKLY;COUNT=40
SUMMARY:Project sync
LOCATION:Room 4
ATTENDEE;CN=Ann Lee:mailto:ann@client.example
BEGIN:VALARM
ACTION:DISPLAY
TRIGGER:-PT10M
DESCRIPTION:Don't mention the delay
END:VALARM
END:VEVENT
BEGIN:VEVENT
UID:rival@office.example
DTSTAMP:20270108T080000Z
DTSTART;TZID=W. Europe Standard Time:20260130T140000
DURATION:PT2H
RRULE:FREQ=MONTHLY;BYDAY=2FR,-1FR
EXDATE;TZID=W. Europe Standard Time:20261225T140000
SUMMARY:Pitch to Rival Ltd
ATTENDEE:mailto:bob@rival.example
END:VEVENT
BEGIN:VEVENT
UID:ski@office.example
DTSTAMP:20270108T080000Z
DTSTART;VALUE=DATE:20270227
DTEND;VALUE=DATE:20270307
SUMMARY:Skiing
END:VEVENT
BEGIN:VEVENT
UID:sync@office.example
DTSTAMP:20270108T080000Z
RECURRENCE-ID;TZID=Europe/Berlin:20270215T100000
DTSTART;TZID=Europe/Berlin:20270215T100000
DTEND;TZID=Europe/Berlin:20270215T110000
CLASS:PRIVATE
SUMMARY:Should we drop this project?
LOCATION:Legal department
ATTENDEE;CN=Ann Lee:mailto:ann@client.example
END:VEVENT
BEGIN:VEVENT
UID:sync@office.example
DTSTAMP:20270108T080000Z
RECURRENCE-ID;TZID=Europe/Berlin:20270301T100000
DTSTART;TZID=Europe/Berlin:20270225T100000
DTEND;TZID=Europe/Berlin:20270225T110000
SUMMARY:Project sync
LOCATION:Room 2
ATTENDEE;CN=Ann Lee:mailto:ann@client.example
END:VEVENT
END:VCALENDAR
