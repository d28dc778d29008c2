// Decides what the client may see of an event. An event's text reaches the slice only as Details,
// which no other module can make.
import time { Date }
import ./content { Parameter, Property }

// An e-mail address in lower case. With no user, it stands for everyone at the domain.
pub type Client { user: Text, domain: Text }

pub Client is FromText {
  misfit = "must be an address such as ann@client.example, or a domain such as @client.example"

  fn read(text: Str) -> Client? {
    lower = text.lower_ascii()
    (user, some(domain)) = lower.trim_prefix("mailto:").cut('@') else return none
    if domain.is_empty() or domain.has('@') or lower.bytes.any(byte => byte is ' ' | ',' | '<') {
      return none
    }

    Client { user, domain }
  }
}

pub Client is Shown {
  fn text(self) -> Text { "{@user}@{@domain}" }
}

fn Client.owns(self, address: Str) -> Bool {
  claim result == @is_named_by(address.trim().lower_ascii().trim_prefix("mailto:"))

  lower = address.trim().lower_ascii()
  (user, domain) = lower.trim_prefix("mailto:").cut('@')
  domain == @domain and (@user.is_empty() or user == @user)
}

pub type Details { pub readonly properties: Frozen<List<Property>> }
  claim every property in @properties { may_be_shown(property) }

// Returns none if the event is private.
pub fn visible_details(event: [Property], clients: [Client]) -> Details? {
  claim (result is not none) == is_open_to(event, clients)
  claim if result is some(details) { details.quotes(event) }

  // Whoever attends, a class other than public hides the event. So does having nobody else in it.
  claim every property in event {
    if property.name == "CLASS" and not says_public(property) { result is none }
  }

  claim if event.all(property => property.name != "ATTENDEE" and property.name != "ORGANIZER") {
    result is none
  }

  if has_private_label(event) or not event.any(property => invites(property, clients)) {
    return none
  }

  shareable = event.filter(property => is_shareable(property.name))
  Details { properties: Frozen.of(shareable.map(without_extras)) }
}

// The value of the first SUMMARY, as it was written.
pub fn Details.summary(self) -> Str? {
  @properties.first_where(property => property.name == "SUMMARY")?.value
}

// Adds a note to the end of the first SUMMARY, if there is one.
pub fn Details.moved_from(self, date: Date) -> Details {
  claim if @summary() is not none { result.adds_note_to(self, date) }

  at = @properties.find_where(property => property.name == "SUMMARY") else return self
  var properties = copy @properties.value
  properties[at].value.add(" (moved from {date})")
  Details { properties: Frozen.of(properties) }
}

// RFC 5545 says to treat an unknown class as private. The second label is Apple's.
pub fn has_private_label(event: [Property]) -> Bool {
  claim result == is_labeled_private(event)

  event.any(label => label.name is "CLASS" | "X-CALENDARSERVER-ACCESS" and not label.says("PUBLIC"))
}

fn invites(property: Property, clients: [Client]) -> Bool {
  property.name is "ATTENDEE" | "ORGANIZER"
    and clients.any(client => client.owns(address_of(property)))
}

// Apple's servers give a person an id as the value, and put the address in a parameter.
fn address_of(person: Property) -> Str {
  if person.value.has('@') { person.value } else { person.parameter("EMAIL") else person.value }
}

// Whatever isn't listed is left out, since it may hold the owner's own notes or other dates.
fn is_shareable(name: Str) -> Bool {
  name is "SUMMARY" | "LOCATION" | "DESCRIPTION" | "URL" | "STATUS" | "ORGANIZER" | "ATTENDEE"
}

fn without_extras(property: Property) -> Property {
  parameters = property.parameters.filter(parameter => is_shareable_parameter(parameter.name))
  Property { name: property.name, value: property.value, parameters }
}

fn is_shareable_parameter(name: Str) -> Bool {
  name is "CN" | "EMAIL" | "CUTYPE" | "ROLE" | "PARTSTAT" | "LANGUAGE"
}

// The rest of this file states the rules of NOTES.md for the claims. It repeats the code's lists
// and calls none of its helpers, so that a slip in the code can't change the rules too.

pub spec fn is_open_to(event: [Property], clients: [Client]) -> Bool {
  not is_labeled_private(event) and any person in event {
    (person.name == "ATTENDEE" or person.name == "ORGANIZER")
      and any client in clients { client.is_named_by(mailbox(person)) }
  }
}

pub spec fn is_labeled_private(event: [Property]) -> Bool {
  any label in event {
    (label.name == "CLASS" or label.name == "X-CALENDARSERVER-ACCESS") and not says_public(label)
  }
}

spec fn says_public(label: Property) -> Bool { label.value.trim().equals_no_case_ascii("PUBLIC") }

spec fn mailbox(person: Property) -> [u8] {
  email = person.parameters.first_where(parameter => parameter.name == "EMAIL")
  if not person.value.has('@') and email is some(parameter) {
    return parameter.value.trim_chars("\"").trim().lower_ascii().trim_prefix("mailto:")
  }

  person.value.trim().lower_ascii().trim_prefix("mailto:")
}

spec fn Client.is_named_by(self, address: [u8]) -> Bool {
  at = address.find('@') else return false
  address[at + 1..] == @domain.bytes and (@user.is_empty() or address[..at] == @user.bytes)
}

// Whether these details are the event's listed properties: all of them, in order and word for word.
pub spec fn Details.quotes(self, event: [Property]) -> Bool {
  listed = event.filter(property => is_listed(property))
  @properties.size == listed.size and every index, shown in @properties {
    shown.name == listed[index].name
      and shown.value == listed[index].value
      and shown.parameters == listed[index].parameters.filter(each => is_listed_parameter(each))
  }
}

// Whether these are the plain details, with a note at the end of the first SUMMARY.
pub spec fn Details.adds_note_to(self, plain: Details, date: Date) -> Bool {
  opaque
  at = plain.properties.find_where(property => property.name == "SUMMARY") else return false
  @properties.size == plain.properties.size
    and @properties[at].value.bytes
      == plain.properties[at].value.bytes + " (moved from {date})".bytes
    and every index, shown in @properties {
      if index == at {
        shown == Property { ..plain.properties[at], value: shown.value }
      } else {
        shown == plain.properties[index]
      }
    }
}

pub spec fn may_be_shown(property: Property) -> Bool {
  is_listed(property) and every parameter in property.parameters { is_listed_parameter(parameter) }
}

spec fn is_listed(property: Property) -> Bool {
  property.name is "ATTENDEE" | "DESCRIPTION" | "LOCATION" | "ORGANIZER" | "STATUS" | "SUMMARY"
    | "URL"
}

spec fn is_listed_parameter(parameter: Parameter) -> Bool {
  parameter.name is "CN" | "CUTYPE" | "EMAIL" | "LANGUAGE" | "PARTSTAT" | "ROLE"
}
