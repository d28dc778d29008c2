BEGIN:VCALENDAR
VERSION:2.0
PRODID:-//calslice//EN
BEGIN:VEVENT
UID:e2b39e24-0f62-8db8-bdac-e502a43b07c1
DTSTAMP:20270131T230000Z
DTSTART:20270210T090000Z
DTEND:20270210T100000Z
TRANSP:OPAQUE
SUMMARY:Busy
END:VEVENT
BEGIN:VEVENT
UID:bca9d8ea-3bc7-8e64-8f93-03021228576b
DTSTAMP:20270131T230000Z
DTSTART:20270215T090000Z
DTEND:20270215T093000Z
RRULE:FREQ=MONTHLY;COUNT=5;BYMONTHDAY=15,30
TRANSP:OPAQUE
SUMMARY:Invoices
ORGANIZER:mailto:Ann@Client.Example
END:VEVENT
BEGIN:VEVENT
UID:f6bfe238-0de4-886d-9af0-11702e81fc73
DTSTAMP:20270131T230000Z
DTSTART:20270226T140000Z
DTEND:20270226T150000Z
RRULE:FREQ=MONTHLY;COUNT=2;BYDAY=MO,TU,WE,TH,FR;BYSETPOS=-1
TRANSP:OPAQUE
SUMMARY:Month end
ATTENDEE:mailto:joe@client.example
END:VEVENT
END:VCALENDAR
