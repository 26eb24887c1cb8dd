// A part number, with a badge if it's not its line's own part. A `class` goes on the number.
pub view PartLabel(number: Str, is_substitute: Bool, ...span) {
  <span class="part-number" ...>{number}</span>
  if is_substitute { " " <span class="badge">"substitute"</span> }
}
