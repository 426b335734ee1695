// What a container's new or corrected label has to look like.
import error

// It has a letter or a digit, and besides those only what `spelling_key` ignores. So no invisible
// or foreign character can make one real container seem to be two.
pub fn is_plain_label(label: Str) -> Bool {
  label.bytes.all(byte => byte is 'A'..='Z' | 'a'..='z' | '0'..='9' | ' ' | '-')
    and label.bytes.any(byte => byte != ' ' and byte != '-')
}

test "a plain label has only A to Z, digits, spaces and hyphens, and not just the last two" {
  significant = "ABCDEFGHIJKLMNOPQRSTUVWXYZabcdefghijklmnopqrstuvwxyz0123456789"
  for code in 0..=0xffff {
    typed = "{Char.of(u32(code)) else continue}"
    expect is_plain_label("A{typed}1") == "{significant} -".contains(typed)
    expect is_plain_label(" {typed}-") == significant.contains(typed)
  }
}

// This gives the same 400 as a field that doesn't fit its type. The rule can't be a `where` on the
// type, since an old container may have any label, and a request may send it that one again.
pub fn check_plain_label(label: Str) {
  if is_plain_label(label) { return }
  refusal =
    error.bad_request("must have a letter or a digit, and only A to Z, 0 to 9, spaces and hyphens")
  fail error.with_field(refusal, "label", logged_as: "label")
}
