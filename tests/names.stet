// Names for very many parts. The scripts in test/ use them too, and can't import helpers.tests.

pub fn numbered(count: Size) -> List<Text> { List.filled_by(count, index => Text("p{index}")) }
