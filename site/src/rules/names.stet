// Splits what was typed in "Names" into a name for each pupil.
import unicode

// A list with a name on each line may have commas in its names, as in "Okafor, Ada".
pub fn split(typed: Str) -> List<Text> {
  text = unicode.trim(typed)
  separator: u8 = if text.has('\n') { '\n' } else { ',' }
  text.split(separator)
    .list()
    .map(name => Text(unicode.trim(name)))
    .filter(name => not name.is_empty())
}

expect split(" Ada, Ben ,,Cy\n") == ["Ada", "Ben", "Cy"]
expect split("Okafor, Ada\r\n\r\nLi, Ben\r\n") == ["Okafor, Ada", "Li, Ben"]
expect split(" \n ").is_empty()
