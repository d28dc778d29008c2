import ./samples { component_of, with_ann }

fn seen_by(client: Str, event: Str) -> Text? {
  clients = [Client.read(client) else panic("not an address")]
  details = try visible_details(component_of("VEVENT", event).properties, clients)
  details.properties.map(property => property.written()).join("")
}

test "a client sees the meetings that they're part of" {
  event = each(
    with_ann,
    "{with_ann}\nCLASS:public",
    "ORGANIZER:MAILTO:Ann@Client.Example",
    "ATTENDEE;EMAIL=ann@client.example:urn:uuid:1234",
  )
  expect seen_by(each("ANN@client.example", "@client.example"), event) is not none
}

test "a private label hides a meeting even from its attendees" {
  label = each(
    "CLASS:PRIVATE",
    "class:confidential",
    "CLASS:X-BOARD",
    "CLASS:",
    "CLASS:PUBLIC\nCLASS:PRIVATE",
    "X-CALENDARSERVER-ACCESS:CONFIDENTIAL",
  )
  expect seen_by("ann@client.example", "{with_ann}\n{label}") is none
}

test "being mentioned, or having a similar address, isn't being invited" {
  event = each(
    "CLASS:PUBLIC",
    "DESCRIPTION:ann@client.example",
    "ATTENDEE;CN=ann@client.example:mailto:bob@rival.example",
    "ATTENDEE:mailto:ann@client.example.org",
    "ATTENDEE:mailto:ann@other-client.example",
  )
  expect seen_by(each("ann@client.example", "@client.example"), event) is none
  expect seen_by("nn@client.example", with_ann) is none
}

test "only the listed properties and parameters are shown" {
  event = """
    SUMMARY:Review
    CREATED:20200101T000000Z
    CATEGORIES:Difficult clients
    X-NOTE:Ask for more
    ATTENDEE;CN=Ann;X-RESPONSE-COMMENT=Ugh:mailto:ann@client.example
    """
  expect seen_by("@client.example", event)
    == "SUMMARY:Review\r\nATTENDEE;CN=Ann:mailto:ann@client.example\r\n"
}

// These are the properties and parameters that RFC 5545 and RFC 7986 allow in an event.
const standard_properties = """
  ATTACH ATTENDEE CATEGORIES CLASS COLOR COMMENT CONFERENCE CONTACT CREATED DESCRIPTION DTEND
  DTSTAMP DTSTART DURATION EXDATE GEO IMAGE LAST-MODIFIED LOCATION ORGANIZER PRIORITY RDATE
  RECURRENCE-ID RELATED-TO REQUEST-STATUS RESOURCES RRULE SEQUENCE STATUS SUMMARY TRANSP UID URL
  """

const standard_parameters = """
  ALTREP CN CUTYPE DELEGATED-FROM DELEGATED-TO DIR DISPLAY EMAIL ENCODING FBTYPE FEATURE FMTTYPE
  LABEL LANGUAGE MEMBER PARTSTAT RANGE RELATED RELTYPE ROLE RSVP SENT-BY TZID VALUE
  """

test "just seven of the standard properties are shown" {
  event = standard_properties.words().map(name => "{name}:public\n").join("")
  shown = seen_by("@client.example", event + with_ann) else panic("Ann attends")
  expect shown.replace(":public\r\n", " ")
    == "ATTENDEE DESCRIPTION LOCATION ORGANIZER STATUS SUMMARY URL {with_ann}\r\n"
}

test "just six of the standard parameters are shown" {
  parameters = standard_parameters.words().map(name => ";{name}=x").join("")
  expect seen_by("a@b", "ATTENDEE{parameters}:a@b")
    == "ATTENDEE;CN=x;CUTYPE=x;EMAIL=x;LANGUAGE=x;PARTSTAT=x;ROLE=x:a@b\r\n"
}

test "a client has to be one address or domain" {
  expect Client.read(each("", "@", "ann", "ann@", "a@b,c@d", "Ann <a@b>")) is none
}
