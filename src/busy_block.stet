// Says, for the claims, what a busy block may hold. No part of it has room for a word of the
// export's.
import ./components { Component }
import ./content { Parameter, Property }
import ./pattern { Pattern }
import ./rule { is_counted_rule }

// Whether a VEVENT says when it is, has the title "Busy", and says nothing else.
pub spec fn is_busy_block(event: Component) -> Bool {
  event.name == "VEVENT" and event.parts.is_empty() and every property in event.properties {
    is_bare_time(property) or property == Property { name: "SUMMARY", value: "Busy" }
  }
}

pub spec fn is_bare_time(property: Property) -> Bool {
  if property.name is "DTSTART" | "DTEND" | "EXDATE" | "RECURRENCE-ID" {
    return is_bare_stamp(property)
  }

  property.parameters.is_empty() and match property.name {
    "DURATION" => is_length_text(property.value)
    "TRANSP" => property.value == "OPAQUE" or property.value == "TRANSPARENT"
    // A pattern holds only numbers and weekdays.
    "RRULE" => any pattern: Pattern {
      any count: Size { is_counted_rule(property, pattern, count) }
    }
    else => false
  }
}

pub spec fn is_bare_stamp(property: Property) -> Bool {
  is_stamp_text(property.value) and every parameter in property.parameters {
    parameter == Parameter { name: "VALUE", value: "DATE" }
      or (parameter.name == "TZID" and is_nameless(parameter.value))
  }
}

// Whether a VTIMEZONE has offsets, and no name that says where it is.
pub spec fn is_bare_zone(zone: Component) -> Bool {
  has_only_offsets(zone) and every id in zone.properties { is_nameless(id.value) }
}

// Whether a VTIMEZONE has its TZID, the times at which its offset changes, and nothing else.
pub spec fn has_only_offsets(zone: Component) -> Bool {
  zone.name == "VTIMEZONE"
    and (every id in zone.properties { id.name == "TZID" and id.parameters.is_empty() })
    and every part in zone.parts { is_bare_change(part) }
}

pub spec fn is_bare_change(change: Component) -> Bool {
  change.name is "STANDARD" | "DAYLIGHT"
    and change.parts.is_empty()
    and every property in change.properties {
      property.parameters.is_empty() and match property.name {
        "DTSTART" => is_stamp_text(property.value)
        "TZOFFSETFROM" | "TZOFFSETTO" => is_offset_text(property.value)
        else => false
      }
    }
}

pub spec fn is_nameless(zone_name: [u8]) -> Bool {
  zone_name.size == 17
    and zone_name[..5] == "Zone-".bytes
    and every byte in zone_name[5..] { byte is '0'..='9' | 'a'..='f' }
}

pub spec fn is_stamp_text(text: [u8]) -> Bool {
  every byte in text { byte is '0'..='9' | 'T' | 'Z' }
}

pub spec fn is_length_text(text: [u8]) -> Bool {
  every byte in text { byte is '0'..='9' | '-' | 'P' | 'D' | 'T' | 'H' | 'M' | 'S' }
}

pub spec fn is_offset_text(text: [u8]) -> Bool {
  every byte in text { byte is '0'..='9' | '+' | '-' }
}
