// Which email addresses can take part in a cook-off.
import calls
import email { Email }

// Mail to bo+2@example.com reaches bo@example.com, so tags would give one person many ballots.
pub fn has_tag(address: Email) -> Bool { address.local_part.has('+') }

// An account could have any of several forms of address that a taster or a cook can't.
pub fn check_address(typed: Str) {
  address = Email.read(typed) else fail calls.invalid(
    "That email address can't be used here. Check it, or try another.",
    field: "email",
  )

  if has_tag(address) {
    fail calls.invalid("That address has a +tag. Leave the tag out, and try again.", field: "email")
  }
}
