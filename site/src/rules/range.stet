// The numbers that an entry may be. Its type and the message that refuses it both go by this.

pub data Range { least: Int, most: Int }

pub fn Range.text(self) -> Text { "from {@least} to {@most}" }
