// Decides what the client may see of an event. An event's text reaches the slice only as Details,
// which no other module can make.
import ./content { Property }

// An e-mail address in lower case. With no user, it stands for everyone at the domain.
pub type Client { user: Text, domain: Text }

pub Client is FromText {
  misfit = "must be an address such as ann@client.example, or a domain such as @client.example"

  fn read(text: Str) -> Client? {
    lower = text.lower_ascii()
    (user, some(domain)) = lower.trim_prefix("mailto:").cut('@') else return none
    if domain.is_empty() or domain.has('@') or lower.bytes.any(byte => byte is ' ' | ',' | '<') {
      return none
    }

    Client { user, domain }
  }
}

pub Client is Shown {
  fn text(self) -> Text { "{@user}@{@domain}" }
}

fn Client.owns(self, address: Str) -> Bool {
  lower = address.trim().lower_ascii()
  (user, domain) = lower.trim_prefix("mailto:").cut('@')
  domain == @domain and (@user.is_empty() or user == @user)
}

pub type Details { pub readonly properties: Frozen<List<Property>> }
  claim every property in @properties { is_shareable(property.name) }

// Returns none if the event is private.
pub fn visible_details(event: [Property], clients: [Client]) -> Details? {
  claim (result is not none)
    == (event.any(property => invites(property, clients)) and not has_private_label(event))

  // Whoever attends, a class other than public hides the event. So does having nobody else in it.
  claim every property in event {
    if property.name == "CLASS" and not property.says("PUBLIC") { result is none }
  }

  claim if event.all(property => property.name != "ATTENDEE" and property.name != "ORGANIZER") {
    result is none
  }

  if has_private_label(event) or not event.any(property => invites(property, clients)) {
    return none
  }

  shareable = event.filter(property => is_shareable(property.name))
  Details { properties: Frozen.of(shareable.map(without_extras)) }
}

// RFC 5545 says to treat an unknown class as private. The second label is Apple's.
pub fn has_private_label(event: [Property]) -> Bool {
  event.any(label => label.name is "CLASS" | "X-CALENDARSERVER-ACCESS" and not label.says("PUBLIC"))
}

fn invites(property: Property, clients: [Client]) -> Bool {
  property.name is "ATTENDEE" | "ORGANIZER"
    and clients.any(client => client.owns(address_of(property)))
}

// Apple's servers give a person an id as the value, and put the address in a parameter.
fn address_of(person: Property) -> Str {
  if person.value.has('@') { person.value } else { person.parameter("EMAIL") else person.value }
}

// Whatever isn't listed is left out, since it may hold the owner's own notes or other dates.
fn is_shareable(name: Str) -> Bool {
  name is "SUMMARY" | "LOCATION" | "DESCRIPTION" | "URL" | "STATUS" | "ORGANIZER" | "ATTENDEE"
}

fn without_extras(property: Property) -> Property {
  parameters = property.parameters.filter(parameter => is_shareable_parameter(parameter.name))
  Property { name: property.name, value: property.value, parameters }
}

fn is_shareable_parameter(name: Str) -> Bool {
  name is "CN" | "EMAIL" | "CUTYPE" | "ROLE" | "PARTSTAT" | "LANGUAGE"
}
