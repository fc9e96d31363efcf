// Reading the mail that a scene's server sends.

// A mail's lines, without the blank ones.
pub fn lines_of(body: Str) -> List<Text> {
  body.lines().filter(it => not it.is_blank()).map(it => Text(it))
}
