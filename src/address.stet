// A mail address in one spelling, so that Ann@Example.org and ann@example.org are the same person.

pub type Address = distinct Text where is_address(it)

fn is_address(text: Str) -> Bool {
  (name, some(domain)) = text.cut_last('@') else return false
  name != ""
    and domain != ""
    and text == text.lower_ascii()
    and text.bytes.all(byte => byte > ' ' and byte is not '<' | '>' | ',' | 0x7f)
}

pub fn Address.parse(text: Str) -> Address? { Address.of(text.lower_ascii()) }

test "an address has one spelling" {
  expect Address.parse("Ann@Example.ORG") is some(address) and address == "ann@example.org"
  expect Address.parse(each("", "ann", "@x", "ann@", "Ann <a@x>", "a@x,b@x", "a\n@x")) is none
}
