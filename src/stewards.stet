// The operators who may withdraw anyone's pass, and suspend or reinstate anyone's station.
import settings
import server/members

// Their ids as members.
pub data Stewards { ids: List<Text> }

// Fails at a name that nobody has joined under, since a stranger could take it.
pub fn from_settings(all: members.Members) -> Stewards {
  var ids = List<Text>()
  for name in settings.list("STEWARDS") else [] {
    // Unlike `by_name`, this also finds a name that looks like an email address, as a login does.
    member =
      all.any_by_name(name) else fail settings.invalid("STEWARDS", "nobody has joined as {name}")
    ids.push(member.id)
  }

  Stewards { ids }
}
