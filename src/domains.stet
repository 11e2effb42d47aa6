// The internet domains that a company's people write from.

// Only `read` makes one, so two domains are the same just when their names are.
pub type Domain { pub readonly name: Text }

pub Domain is Shown, FromText {
  misfit = "must be a domain such as acme.com"

  fn text(self) -> Text { @name }

  fn read(text: Str) -> Domain? {
    // Every leading www goes, or a saved domain would change when it's read again.
    lowered = text.lower_ascii()
    var name: Str = lowered
    while name.strip_prefix("www.") is some(rest) { name = rest }
    if name.size > 253 or not name.contains(".") or not name.split('.').all(it => is_label(it)) {
      return none
    }

    Domain { name }
  }
}

fn is_label(text: Str) -> Bool {
  not text.is_empty() and text.bytes.all(byte => byte is 'a'..='z' | '0'..='9' | '-')
}

// Anyone can have an address at these, so sharing one says nothing about two companies.
pub fn Domain.is_free_mail(self) -> Bool {
  ["gmail.com", "outlook.com", "hotmail.com", "yahoo.com"].any(it => it == @name)
}
